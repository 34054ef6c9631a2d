// How the rug's length is going, and the field for measuring it.
import icons { Icon }
import ../workshop
import ./words { Centimeters }

pub view Progress() {
  live rug = workshop.rug

  <section class="progress" aria-label="Length">
    <dl>
      <div>
        <dt>"Woven"</dt>
        <dd>{words.cm(workshop.lengths.woven)}</dd>
        <dd>"{@rug.woven.size} of {words.rows(workshop.plan.total_rows())}"</dd>
      </div>
      <div>
        <dt>"Each row"</dt>
        <dd>"{@rug.gauge().row_height().to_fixed(1)} mm"</dd>
        <dd>
          if @rug.measurement() is none {
            "not measured yet"
          } else {
            "{@rug.order.planned.row_height().to_fixed(1)} mm planned"
          }
        </dd>
      </div>
      <div>
        <dt>"Finishes at"</dt>
        <dd>{words.cm(workshop.lengths.finished)}</dd>
        <dd class.danger={is_off_course()}>{words.against_order(overshoot())}</dd>
      </div>
    </dl>
    <Tape/>
    if is_off_course() and not workshop.plan.remaining().is_empty() {
      <p class="alert warning">
        "The flexible bands can't bring the rug any nearer to its order. Under Design, you can give them more leeway or mark another band flexible."
        if not workshop.plan.matched.is_empty() { " Under Chart, you can release a match." }
      </p>
    }
  </section>
}

fn overshoot() -> Int { workshop.lengths.finished - workshop.rug.order.length }

// Nothing can be done about less than a row.
fn is_off_course() -> Bool { overshoot().abs() > workshop.rug.gauge().length_of(1) }

view Tape() {
  var length: Centimeters? = none
  var is_refused = false
  live woven = workshop.rug.woven.size

  fn measure() {
    typed = words.to_millimeters(@length)
    @is_refused = typed is none
    workshop.measure(typed else return)
    @length = none
  }

  <form on.submit={measure()}>
    <label for="tape">"Measured length"</label>
    <div class="input">
      <input id="tape" inputmode="decimal" disabled={@woven == 0} value={edit @length}/>
      "cm"
      <button class="ghost icon small" aria-label="Record the length" disabled={@woven == 0}>
        <Icon name={icons.corner_down_left}/>
      </button>
    </div>
    if @is_refused {
      <small class="danger" role="alert">{words.length_problem}</small>
    } else if @woven == 0 {
      <small>"Weave some rows first."</small>
    } else if workshop.rug.measurement() is some(last) {
      <small>
        "Last: {words.cm(last.gauge.length)} at row {last.gauge.rows}"
        if last.is_unpicked { ", which has been unpicked" }
      </small>
    } else {
      <small>"From the first row to row {@woven}"</small>
    }
  </form>
}
