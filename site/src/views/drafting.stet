// The order and the design, which can be changed at any time. The woven rows stay as they are, and
// are compared with the new design.
import icons { Icon }
import ../rules/gauge { Gauge, Millimeters }
import ../rules/rug { Order }
import ../workshop
import ./bands { Bands }
import ./motifs { Motifs }
import ./words { Centimeters }

var shows_motifs = false

pub view Drafting() {
  <OrderFields/>
  <header class="row">
    <div class="segmented" role="group" aria-label="Part of the design">
      <button aria-pressed={not @shows_motifs} on.click={@shows_motifs = false}>"Bands"</button>
      <button aria-pressed={@shows_motifs} on.click={@shows_motifs = true}>"Motifs"</button>
    </div>
    <UndoButtons/>
  </header>
  if @shows_motifs { <Motifs/> } else { <Bands/> }
}

view UndoButtons() {
  <div class="row end" style.--gap="0px">
    <button class="ghost small" disabled={not workshop.can_undo} on.click={workshop.undo_edit()}>
      <Icon name={icons.undo_2}/>
      "Undo"
    </button>
    <button class="ghost small" disabled={not workshop.can_redo} on.click={workshop.redo_edit()}>
      <Icon name={icons.redo_2}/>
      "Redo"
    </button>
  </div>
}

view OrderFields() {
  live order = workshop.rug.order

  <div class="fields">
    <label>
      "Name"
      <input
        maxlength="60"
        value={@order.name}
        on.change={workshop.set_order(Order { ..@order, name: value })}
      />
    </label>
    <LengthField
      label="Ordered length (cm)"
      length={@order.length}
      on.change={workshop.set_order(Order { ..@order, length: value })}
    />
    <LengthField
      label="Ten rows as planned (cm)"
      length={@order.planned.length_of(10)}
      on.change={workshop.set_order(Order { ..@order, planned: Gauge { rows: 10, length: value } })}
    />
  </div>
}

view LengthField(label: Str, length: Int, on.change: Millimeters) {
  fn set(typed: Centimeters) {
    on.change(words.to_millimeters(typed) else return workshop.refuse(words.length_problem))
  }

  <label>
    {label}
    <input inputmode="decimal" value={Centimeters.units(length)} on.change={set(value)}/>
  </label>
}
