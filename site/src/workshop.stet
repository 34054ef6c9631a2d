// The rug on the loom, which is saved in the browser, and all that follows from it. The views
// change it only through the functions here.
import json { Json }
import storage
import widgets/dialog
import widgets/toasts
import ./rules/amendments { Accepted }
import ./rules/choices
import ./rules/editing { Edit }
import ./rules/gauge { Millimeters }
import ./rules/outlook
import ./rules/plan { Plan }
import ./rules/rug { Clash, Order, Refusal, Rug, Step }
import ./rules/sample
import ./rules/wool { Row }
import ./views/words

// Weeks of weaving mustn't be lost to a crash, which is what this area guards against.
live store =
  storage.slot("rug", sample.half_woven(), area: :unsent, on.outside_change: forget_steps())

// What the weaver has begun to enter: the next row as she has painted it, and a list of typed rows.
pub data Entry { painted: Row? = none, typed: Text = "" }
pub Entry is Json

// It's saved apart from the rug, so it may be left from one that can't be read.
fn Entry.painted_of(self, width: Int) -> Row? {
  if @painted?.knots.size == width { @painted } else { none }
}

live entry = storage.slot("entry", Entry {}, area: :unsent)

// Undo and Redo each take back a step, and doing so is a step for the other to take back.
const max_steps = 100
var to_undo = List<Step>()
var to_redo = List<Step>()

pub live rug = @store.value
pub live plan = Plan(@rug)
pub live lengths = outlook.lengths(@rug, @plan)
pub live findings = outlook.findings(@rug, @plan)
pub live is_unreadable = @store.is_unreadable
pub live can_undo = not @to_undo.is_empty()
pub live can_redo = not @to_redo.is_empty()
pub live typed = @entry.value.typed
pub live painted = @entry.value.painted_of(@rug.design.width)

// A painted row is for one place in one rug, so whatever moves the weaver from there clears it.
pub fn set_painted(row: read Row?) { @entry.change(it => it.painted = copy row) }

pub fn set_typed(text: Text) { @entry.change(it => it.typed = copy text) }

pub fn refuse(reason: Str) { toasts.show(reason, kind: :error) }

pub fn measure(length: Millimeters) { @store.change(it => it.measure(length)) }

pub fn set_order(order: Order) { @store.change(it => it.order = order) }

// Returns false, having said why, if the rows weren't added.
pub fn weave(rows: List<Row>) -> Bool {
  @store.change(it => it.weave(rows)) catch refusal {
    refuse(refusal.message)
    return false
  }

  set_painted(none)
  true
}

// An echo would bring the rug, as it was `seen`, to this length.
data Warning { seen: Rug, finished: Int }

// Asks first if an echo would spoil the length.
pub action accept(offer: Accepted) {
  skip if running

  keep = choices.offered(@rug, @plan, offer.departure)[0]
  warning = make_choice(it => {
    if outlook.spoiled_length(it, offer, keep) is some(finished) {
      return some(Warning { seen: it, finished })
    }

    it.accept(offer)
    none
  }) else return

  Warning { seen, finished } = warning else return
  overshoot = words.against_order(finished - seen.order.length)
  is_agreed = await dialog.confirm(
    "Echo it, and finish at {words.cm(finished)}?",
    detail: "That's {overshoot}. With Keep, the rug would come nearer to it.",
    accept: "Echo it",
  )

  if is_agreed { echo_anyway(seen, offer) }
}

fn echo_anyway(seen: Rug, echo: Accepted) {
  was_echoed = make_choice(it => {
    if it != seen { return false }
    it.accept(echo)
    true
  }) else return

  if not was_echoed { toasts.show("The rug has changed, so nothing was echoed.", kind: :warning) }
}

// Returns none, having said why, if the choice is refused.
fn make_choice<R: Owned>(change: pure fn(edit Rug) -> R fails Refusal | Clash) -> R? {
  @store.change(change) catch problem {
    match problem {
      Refusal(refusal) => refuse(refusal.message)
      Clash(clash) => refuse(clash_message(clash))
    }

    return none
  }
}

// The other departure has no card yet if another tab has only just accepted it.
fn clash_message(clash: Clash) -> Text {
  number = @findings.first_where(it => it.accepted == clash.in_the_way)?.number
  name = number.map(it => "departure {it}") else "another departure"
  "That echo clashes with {name}, so nothing was changed. Keep this one, or reconsider that one."
}

pub fn reconsider(accepted: Accepted) { @store.change(it => it.reconsider(accepted)) }

// Asks first, since unpicking can't be undone.
pub action unpick(kept: Size) {
  skip if running

  seen = copy @rug
  count = (seen.woven.size - kept).with_noun("row", "rows")
  detail = if kept == 0 { "The loom will be empty." } else { "The rug goes back to row {kept}." }
  is_agreed =
    await dialog.confirm("Unpick {count}?", detail: detail, accept: "Unpick", is_destructive: true)
  if is_agreed { take_out(seen, kept) }
}

// Another tab may have changed the rug since it was `seen`, while the question was open.
fn take_out(seen: Rug, kept: Size) {
  was_unpicked = @store.change(it => {
    if it != seen { return false }
    it.unpick(kept)
    true
  })

  if was_unpicked {
    set_painted(none)
  } else {
    toasts.show("The rug has changed, so nothing was unpicked.", kind: :warning)
  }
}

pub fn edit_design(change: Edit) {
  design = editing.apply(@rug.design, change) catch flaw { return refuse(flaw.message) }
  if design == @rug.design { return }
  @to_undo.push(make_step(it => it.redesign(design), way_back: "Undo") else return)
  if @to_undo.size > max_steps { @to_undo.remove(0) }
  @to_redo.clear()
}

pub fn undo_edit() {
  step = @to_undo.pop() else return
  @to_redo.push(take_back(step, way_back: "Redo") else return)
}

pub fn redo_edit() {
  step = @to_redo.pop() else return
  @to_undo.push(take_back(step, way_back: "Undo") else return)
}

fn forget_steps() { (@to_undo, @to_redo) = ([], []) }

fn take_back(step: Step, way_back: Str) -> Step? {
  made = try make_step(it => it.take_back(step), way_back)
  if step.reopened().any(it => not made.left.has(it)) {
    toasts.show(
      "The woven rows or the choices have changed since, so the reopened choices didn't come back.",
      kind: :warning,
    )
  }

  made
}

// Returns none, having said why, if the change is refused. `way_back` names the button that will
// take it back.
fn make_step(change: pure fn(edit Rug) fails Refusal, way_back: Str) -> Step? {
  step = @store.change(it => {
    before = copy it
    change(edit it)
    Step { before, left: it.accepted }
  }) catch refusal {
    refuse(refusal.message)
    return none
  }

  count = step.reopened().size
  if count > 0 {
    reopened = count.with_noun("accepted departure", "accepted departures")
    remedy = "{way_back} brings {if count == 1 { "it" } else { "them" }} back."
    toasts.show(
      "The design has changed under {reopened}, so decide again. {remedy}",
      kind: :warning,
    )
  }

  step
}

// Asks first, and returns whether the rug was replaced.
pub fn put_on_loom(other: Rug) -> Bool {
  seen = copy @rug
  is_agreed = await dialog.confirm(
    "Take “{seen.order.name}” off the loom?",
    detail: "The page holds one rug at a time. To come back to this one, cancel and save a copy first.",
    accept: "Replace it",
    is_destructive: true,
  )

  is_agreed and replace_rug(seen, other)
}

// This is public only so that app.stet can claim when it's called.
pub fn replace_rug(seen: Rug, other: Rug) -> Bool {
  was_replaced = @store.change(it => {
    if it != seen { return false }
    it = copy other
    true
  })

  if was_replaced {
    set_painted(none)
    forget_steps()
  } else {
    toasts.show("The rug has changed, so it wasn't replaced.", kind: :warning)
  }

  was_replaced
}
