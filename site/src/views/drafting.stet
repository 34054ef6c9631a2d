// The order and the design, which can be changed at any time. The woven rows stay as they are, and
// are compared with the new design.
import icons { Icon }
import ../rules/gauge { Gauge, Millimeters }
import ../rules/rug { Order }
import ../workshop
import ./bands { Bands }
import ./words { Centimeters }

pub view Drafting() {
  <OrderFields/>
  <header class="row">
    <h2>"Bands"</h2>
    <UndoButtons/>
  </header>
  <Bands/>
}

view UndoButtons() {
  <div class="row end" style.--gap="0px">
    <button class="ghost small" disabled={not workshop.can_undo} on.click={workshop.undo_edit()}>
      <Icon name={icons.undo_2}/>
      "Undo"
    </button>
    <button class="ghost small" disabled={not workshop.can_redo} on.click={workshop.redo_edit()}>
      <Icon name={icons.redo_2}/>
      "Redo"
    </button>
  </div>
}

view OrderFields() {
  live order = workshop.rug.order

  <div class="fields">
    <label>
      "Name"
      <input
        maxlength="60"
        value={@order.name}
        on.change={workshop.set_order(Order { ..@order, name: value })}
      />
    </label>
    <LengthField
      label="Ordered length (cm)"
      length={@order.length}
      on.change={workshop.set_order(Order { ..@order, length: value })}
    />
    <LengthField
      label="Ten rows as planned (cm)"
      length={@order.planned.length_of(10)}
      on.change={workshop.set_order(Order { ..@order, planned: Gauge { rows: 10, length: value } })}
    />
  </div>
}

view LengthField(label: Str, length: Int, on.change: Millimeters) {
  fn set(typed: Centimeters) {
    on.change(words.to_millimeters(typed) else return workshop.refuse(words.length_problem))
  }

  <label>
    {label}
    <input inputmode="decimal" value={Centimeters.units(length)} on.change={set(value)}/>
  </label>
}
