// The rug on the loom, which is saved in the browser, and all that follows from it. The views
// change it only through the functions here.
import json { Json }
import storage
import widgets/dialog
import widgets/toasts
import ./rules/amendments { Accepted }
import ./rules/choices
import ./rules/editing { Edit }
import ./rules/gauge { Millimeters }
import ./rules/matches { Match }
import ./rules/outlook
import ./rules/plan { Plan }
import ./rules/rug { Clash, Order, Refusal, Rug, Step }
import ./rules/sample
import ./rules/weighings { Grams }
import ./rules/wool { Row, Wool }
import ./rules/work { HasChanged, Work }
import ./views/telling
import ./views/words

// Weeks of weaving mustn't be lost to a crash, which is what this area guards against.
live store =
  storage.slot("rug", sample.half_woven(), area: :unsent, on.outside_change: forget_steps())

// What the weaver has begun to enter: the next row as she has painted it, and a list of typed rows.
pub data Entry { painted: Row? = none, typed: Text = "" }
pub Entry is Json

// It's saved apart from the rug, so it may be left from one that can't be read.
fn Entry.painted_of(self, width: Int) -> Row? {
  if @painted?.knots.size == width { @painted } else { none }
}

live entry = storage.slot("entry", Entry {}, area: :unsent)

// Undo and Redo each take back a step, and doing so is a step for the other to take back.
const max_steps = 100
var to_undo = List<Step>()
var to_redo = List<Step>()

pub live rug = @store.value
pub live plan = Plan(@rug)
pub live lengths = outlook.lengths(@rug, @plan)
pub live findings = outlook.findings(@rug, @plan)
pub live stocks = outlook.stocks(@rug, @plan)
pub live is_unreadable = @store.is_unreadable
pub live can_undo = not @to_undo.is_empty()
pub live can_redo = not @to_redo.is_empty()
pub live typed = @entry.value.typed
pub live painted = @entry.value.painted_of(@rug.design.width)

// A painted row is for one place in one rug, so whatever moves the weaver from there clears it.
pub fn set_painted(row: read Row?) { set_entry(it => it.painted = copy row) }

pub fn set_typed(text: Text) { set_entry(it => it.typed = copy text) }

fn set_entry(change: pure fn(edit Entry)) { @entry.change(change) }

pub fn refuse(reason: Str) { toasts.show(reason, kind: :error) }

// This is the only way to save the rug without a yes to unpicking or replacing it. The claims in
// app.stet trust it and `set_entry`, so nothing else belongs in either.
fn save(work: Work) -> Step { @store.change(it => work.carry_out(edit it)) }

const no_longer_fits = "The band can no longer have its twin's repeats."

// Returns none, having said why, if the work is refused. `if_ended` is said if it ends a match.
fn carry_out(work: Work, if_ended: Str = no_longer_fits) -> Step? {
  were_marked = marked()
  step = save(work) catch problem {
    match problem {
      Refusal(refusal) => refuse(refusal.message)
      Clash(clash) => refuse(clash_message(clash))
      HasChanged(_) => toasts.show("The rug has changed, so nothing was echoed.", kind: :warning)
    }

    return none
  }

  if work is not :release(_) { tell_of_ended(step, if_ended) }
  tell_of_waiting(step, were_marked)
  step
}

fn tell_of_ended(step: Step, detail: Str) {
  for it in matches.twins_in(step.before.design, step.ended()) {
    toasts.show("{telling.match_name(it, step.before.design)} has ended. {detail}", kind: :warning)
  }
}

fn marked() -> List<Match> { @plan.matched.map(it => it.as_match(@rug.design)) }

// Tells her of each match that the step has left waiting, or has let hold again.
fn tell_of_waiting(step: Step, were_marked: [Match]) {
  are_marked = marked()
  for twins in matches.twins_in(@rug.design, step.before.matches) {
    (it, name) = (twins.as_match(@rug.design), telling.match_name(twins, @rug.design))
    match (it.is_among(were_marked), it.is_among(are_marked)) {
      (false, true) => toasts.show("{name} is back.")
      (true, false) if it.is_among(step.matches_left) => {
        toasts.show(
          "{name} doesn't hold with these rows. It's waiting until it can.",
          kind: :warning,
        )
      }
      else => {}
    }
  }
}

pub fn measure(length: Millimeters) { _ = carry_out(:measure(length)) }

pub fn set_order(order: Order) { _ = carry_out(:set_order(order)) }

pub fn weigh(wool: Wool, grams: Grams?) { _ = carry_out(:weigh(wool, grams)) }

// Returns false, having said why, if it's refused. `first` is a position in the finished rug.
pub fn swap(wool: Wool, stand_in: Wool, first: Int) -> Bool {
  carry_out(:swap(wool, stand_in, first)) is not none
}

pub fn remove_swap(id: Size) { _ = carry_out(:remove_swap(id)) }

pub fn match_band(id: Int) { _ = carry_out(:match_band(id)) }

pub fn release(id: Int) { _ = carry_out(:release(id)) }

// Returns false, having said why, if the rows weren't added.
pub fn weave(rows: List<Row>) -> Bool {
  _ = carry_out(:weave(rows)) else return false
  set_painted(none)
  true
}

// Asks first about an echo that would spoil the length, unless it's going to be refused.
pub action accept(offer: Accepted) {
  skip if running

  seen = copy @rug
  keep = choices.offered(seen, @plan, offer.departure)[0]
  if (outlook.spoiled_length(seen, offer, keep) catch _ { none }) is some(finished) {
    overshoot = words.against_order(finished - seen.order.length)
    is_agreed = await dialog.confirm(
      "Echo it, and finish at {words.cm(finished)}?",
      detail: "That's {overshoot}. With Keep, the rug would come nearer to it.",
      accept: "Echo it",
    )

    if not is_agreed { return }
  }

  _ = carry_out(if offer == keep { :keep(offer) } else { :echo(offer, seen) })
}

fn clash_message(clash: Clash) -> Text {
  number = @findings.first_where(it => it.accepted == clash.in_the_way)?.number
  name = number.map(it => "departure {it}") else "another departure"
  "That echo clashes with {name}, so nothing was changed. Keep this one, or reconsider that one."
}

pub fn reconsider(accepted: Accepted) { _ = carry_out(:reconsider(accepted)) }

// Asks first, since unpicking can't be undone.
pub action unpick(kept: Size) {
  skip if running

  seen = copy @rug
  count = (seen.woven.size - kept).with_noun("row", "rows")
  detail = if kept == 0 { "The loom will be empty." } else { "The rug goes back to row {kept}." }
  is_agreed =
    await dialog.confirm("Unpick {count}?", detail: detail, accept: "Unpick", is_destructive: true)
  if is_agreed { take_out(seen, kept) }
}

// Another tab may have changed the rug since it was `seen`, while the question was open.
fn take_out(seen: Rug, kept: Size) {
  were_marked = marked()
  was_unpicked = @store.change(it => {
    if it != seen { return false }
    it.unpick(kept)
    true
  })

  if was_unpicked {
    set_painted(none)
    step = Step {
      before: seen,
      design_left: seen.design,
      choices_left: @rug.accepted,
      matches_left: @rug.matches,
    }

    tell_of_ended(step, "No row is woven above its twin.")
    tell_of_waiting(step, were_marked)
  } else {
    toasts.show("The rug has changed, so nothing was unpicked.", kind: :warning)
  }
}

pub fn edit_design(change: Edit) {
  design = editing.apply(@rug.design, change) catch flaw { return refuse(flaw.message) }
  if design == @rug.design { return }
  @to_undo.push(make_step(:redesign(design), way_back: "Undo") else return)
  if @to_undo.size > max_steps { @to_undo.remove(0) }
  @to_redo.clear()
}

pub fn undo_edit() {
  step = @to_undo.pop() else return
  @to_redo.push(take_back(step, way_back: "Redo") else return)
}

pub fn redo_edit() {
  step = @to_redo.pop() else return
  @to_undo.push(take_back(step, way_back: "Undo") else return)
}

fn forget_steps() { (@to_undo, @to_redo) = ([], []) }

fn take_back(step: Step, way_back: Str) -> Step? {
  made = try make_step(:take_back(step), way_back)
  if step.reopened().any(it => not made.choices_left.has(it)) {
    toasts.show(
      "The woven rows or the choices have changed since, so the reopened choices didn't come back.",
      kind: :warning,
    )
  }

  lost = step.ended().filter(it => not it.is_among(made.matches_left))
  for it in matches.twins_in(step.before.design, lost) {
    name = telling.match_name(it, step.before.design)
    toasts.show("{name} didn't come back, since the rug has changed.", kind: :warning)
  }

  made
}

// Returns none, having said why, if the change is refused. `way_back` names the button that will
// take it back.
fn make_step(work: Work, way_back: Str) -> Step? {
  step = try carry_out(work, if_ended: "The design has changed. {way_back} brings it back.")
  count = step.reopened().size
  if count > 0 {
    reopened = count.with_noun("accepted departure", "accepted departures")
    remedy = "{way_back} brings {if count == 1 { "it" } else { "them" }} back."
    toasts.show(
      "The design has changed under {reopened}, so decide again. {remedy}",
      kind: :warning,
    )
  }

  step
}

// Asks first, and returns whether the rug was replaced.
pub fn put_on_loom(other: Rug) -> Bool {
  seen = copy @rug
  is_agreed = await dialog.confirm(
    "Take “{seen.order.name}” off the loom?",
    detail: "The page holds one rug at a time. To come back to this one, cancel and save a copy first.",
    accept: "Replace it",
    is_destructive: true,
  )

  is_agreed and replace_rug(seen, other)
}

fn replace_rug(seen: Rug, other: Rug) -> Bool {
  was_replaced = @store.change(it => {
    if it != seen { return false }
    it = copy other
    true
  })

  if was_replaced {
    set_painted(none)
    forget_steps()
  } else {
    toasts.show("The rug has changed, so it wasn't replaced.", kind: :warning)
  }

  was_replaced
}
