// The dialog that starts a new rug from one of the patterns.
import widgets/dialog
import ../rules/design { Width, max_width, min_width }
import ../rules/gauge { Gauge }
import ../rules/patterns { Pattern }
import ../rules/rug { Order, Rug }
import ../rules/sample
import ../workshop
import ./bench
import ./knots { Swatch }
import ./words { Centimeters }

const usual_width = 51

pub view NewRugDialog(on.close) {
  var name = "A new rug"
  var pattern = Pattern.azilal
  var width: Int? = usual_width
  var ten_rows: Centimeters? = 12.0
  var ordered: Centimeters? = none
  var problem: Text? = none

  // Left blank, the order is for the pattern just as it's drawn.
  live planned = words.to_millimeters(@ten_rows).map(length => Gauge { rows: 10, length })
  live as_drawn =
    @planned.map(it => Centimeters.units(it.length_of(@pattern.design(usual_width).rows().size)))

  fn refuse(reason: Str) { @problem = Text(reason) }

  action start(rug: Rug) {
    skip if running

    @problem = none
    if not await workshop.put_on_loom(rug) { return }
    bench.show(if rug.woven.is_empty() { :weave } else { :departures })
    await on.close()
  }

  fn submit() {
    knots = Width.of(@width else 0)
      else return refuse("A row can have from {min_width} to {max_width} knots.")
    gauge = @planned else return refuse(words.length_problem)
    length = words.to_millimeters(if @ordered is none { @as_drawn } else { @ordered })
      else return refuse(words.length_problem)
    start(Rug(Order { name: @name.trim(), length, planned: gauge }, @pattern.design(knots)))
  }

  <dialog.Dialog aria-label="New rug" class="roomy" on.close={on.close()}>
    <form on.submit={submit()}>
      <h2>"New rug"</h2>
      <Patterns chosen={edit @pattern}/>
      <div class="fields">
        <label>"Name of the rug" <input maxlength="60" value={edit @name}/></label>
        <label>"Knots in a row" <input inputmode="numeric" value={edit @width}/></label>
        <label>"Length of ten rows (cm)" <input inputmode="decimal" value={edit @ten_rows}/></label>
        <label>
          "Length to weave (cm)"
          <input
            inputmode="decimal"
            placeholder={@as_drawn.map(it => "{it}")}
            value={edit @ordered}
          />
        </label>
      </div>
      <small class="muted">"All but the knots in a row can be changed later, under Design."</small>
      if @problem is some(message) { <p class="alert danger" role="alert">{message}</p> }
      <footer>
        <button type="button" class="ghost sample" on.click={start(sample.half_woven())}>
          "Use the half-woven sample"
        </button>
        <button type="button" on.click={on.close()}>"Close"</button>
        <button class="primary">"Start weaving"</button>
      </footer>
    </form>
  </dialog.Dialog>
}

view Patterns(edit chosen: Pattern) {
  <div class="patterns" role="radiogroup" aria-label="Pattern">
    for pattern in Pattern.all key pattern {
      <label>
        <Swatch rows={pattern.design(usual_width).rows().first_items(42)} aria-hidden="true"/>
        <span>
          <input
            type="radio"
            name="pattern"
            checked={@chosen == pattern}
            on.change={@chosen = pattern}
          />
          {pattern.label}
        </span>
      </label>
    }
  </div>
}
