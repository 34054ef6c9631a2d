// The rug on the loom, which is saved in the browser, and all that follows from it. The views
// change it only through the functions here.
import json { Json }
import storage
import widgets/dialog
import widgets/toasts
import ./rules/amendments { Accepted }
import ./rules/choices
import ./rules/design { Design }
import ./rules/editing { Edit }
import ./rules/gauge { Millimeters }
import ./rules/matches { Match }
import ./rules/outlook
import ./rules/plan { Plan }
import ./rules/rug { Clash, Order, Refusal, Rug, Step }
import ./rules/sample
import ./rules/weighings { Grams }
import ./rules/wool { Row, Wool }
import ./rules/work { HasChanged, Work }
import ./views/telling { Fate, Question, WayBack }

// Weeks of weaving mustn't be lost to a crash, which is what this area guards against.
live store =
  storage.slot("rug", sample.half_woven(), area: :unsent, on.outside_change: forget_steps())

// What the weaver has begun to enter: the next row as she has painted it, and a list of typed rows.
pub data Entry { painted: Row? = none, typed: Text = "" }
pub Entry is Json

// It's saved apart from the rug, so it may be left from one that can't be read.
fn Entry.painted_of(self, width: Int) -> Row? {
  if @painted?.knots.size == width { @painted } else { none }
}

live entry = storage.slot("entry", Entry {}, area: :unsent)

// Undo and Redo each take back a step, and doing so is a step for the other to take back.
const max_steps = 100
var to_undo = List<Step>()
var to_redo = List<Step>()

pub live rug = @store.value
pub live plan = Plan(@rug)
pub live lengths = outlook.lengths(@rug, @plan)
pub live findings = outlook.findings(@rug, @plan)
pub live stocks = outlook.stocks(@rug, @plan)
pub live is_unreadable = @store.is_unreadable
pub live can_undo = not @to_undo.is_empty()
pub live can_redo = not @to_redo.is_empty()
pub live typed = @entry.value.typed
pub live painted = @entry.value.painted_of(@rug.design.width)

// A painted row is for one place in one rug, so whatever moves the weaver from there clears it.
pub fn set_painted(row: read Row?) { set_entry(it => it.painted = copy row) }

pub fn set_typed(text: Text) { set_entry(it => it.typed = copy text) }

fn set_entry(change: pure fn(edit Entry)) { @entry.change(change) }

pub fn refuse(reason: Str) { toasts.show(reason, kind: :error) }

fn warn(notice: Str) { toasts.show(notice, kind: :warning) }

// This is the only way to save the rug without a yes to unpicking or replacing it. The claims in
// app.stet trust it and `set_entry`, so nothing else belongs in either.
fn save(work: Work) -> Step { @store.change(it => work.carry_out(edit it)) }

// Returns none, having said why, if the work is refused. `if_ended` is for any match that it ends.
fn carry_out(work: Work, if_ended: Fate = :ruled_out) -> Step? {
  were_marked = marked()
  step = save(work) catch problem {
    match problem {
      Refusal(refusal) => refuse(refusal.message)
      Clash(clash) => refuse(telling.clash(clash.in_the_way, @findings))
      HasChanged(_) => warn(telling.not_echoed)
    }

    return none
  }

  tell_of_matches(step, were_marked, if work is :release(_) { none } else { if_ended })
  step
}

fn marked() -> List<Match> { @plan.matched.map(it => it.as_match(@rug.design)) }

// Tells her of each match that the step has ended, has left waiting, or has let hold again.
fn tell_of_matches(step: Step, were_marked: [Match], if_ended: Fate?) {
  if if_ended is some(fate) { warn_of(step.ended(), step.before.design, fate) }
  are_marked = marked()
  for twins in matches.twins_in(@rug.design, step.before.matches) {
    it = twins.as_match(@rug.design)
    match (it.is_among(were_marked), it.is_among(are_marked)) {
      (false, true) => toasts.show(telling.fate(twins, @rug.design, :back))
      (true, false) if it.is_among(step.matches_left) =>
        warn(telling.fate(twins, @rug.design, :waiting))
      else => {}
    }
  }
}

fn warn_of(lost: [Match], design: Design, fate: Fate) {
  for it in matches.twins_in(design, lost) { warn(telling.fate(it, design, fate)) }
}

pub fn measure(length: Millimeters) { _ = carry_out(:measure(length)) }

pub fn set_order(order: Order) { _ = carry_out(:set_order(order)) }

pub fn weigh(wool: Wool, grams: Grams?) { _ = carry_out(:weigh(wool, grams)) }

// Returns false, having said why, if it's refused. `first` is a position in the finished rug.
pub fn swap(wool: Wool, stand_in: Wool, first: Int) -> Bool {
  carry_out(:swap(wool, stand_in, first)) is not none
}

pub fn remove_swap(id: Size) { _ = carry_out(:remove_swap(id)) }

pub fn match_band(id: Int) { _ = carry_out(:match_band(id)) }

pub fn release(id: Int) { _ = carry_out(:release(id)) }

// Returns false, having said why, if the rows weren't added.
pub fn weave(rows: List<Row>) -> Bool {
  _ = carry_out(:weave(rows)) else return false
  set_painted(none)
  true
}

// Asks first about an echo that would spoil the length, unless it's going to be refused.
pub action accept(offer: Accepted) {
  skip if running

  seen = copy @rug
  keep = choices.offered(seen, @plan, offer.departure)[0]
  if (outlook.spoiled_length(seen, offer, keep) catch _ { none }) is some(finished) {
    Question { title, detail } = telling.ask_to_echo(finished, seen.order.length)
    is_agreed = await dialog.confirm(title, detail: detail, accept: "Echo it")
    if not is_agreed { return }
  }

  _ = carry_out(if offer == keep { :keep(offer) } else { :echo(offer, seen) })
}

pub fn reconsider(accepted: Accepted) { _ = carry_out(:reconsider(accepted)) }

// Asks first, since unpicking can't be undone.
pub action unpick(kept: Size) {
  skip if running

  seen = copy @rug
  Question { title, detail } = telling.ask_to_unpick(seen.woven.size, kept)
  is_agreed = await dialog.confirm(title, detail: detail, accept: "Unpick", is_destructive: true)
  if not is_agreed { return }
  were_marked = marked()
  step = take_out(seen, kept) else return warn(telling.not_unpicked)
  set_painted(none)
  tell_of_matches(step, were_marked, :unpicked)
}

// Another tab may have changed the rug since it was `seen`, while the question was open.
fn take_out(seen: Rug, kept: Size) -> Step? {
  @store.change(it => if it == seen { work.unpick(edit it, kept) } else { none })
}

pub fn edit_design(change: Edit) {
  design = editing.apply(@rug.design, change) catch flaw { return refuse(flaw.message) }
  if design == @rug.design { return }
  @to_undo.push(make_step(:redesign(design), way_back: :undo) else return)
  if @to_undo.size > max_steps { @to_undo.remove(0) }
  @to_redo.clear()
}

pub fn undo_edit() {
  step = @to_undo.pop() else return
  @to_redo.push(take_back(step, way_back: :redo) else return)
}

pub fn redo_edit() {
  step = @to_redo.pop() else return
  @to_undo.push(take_back(step, way_back: :undo) else return)
}

fn forget_steps() { (@to_undo, @to_redo) = ([], []) }

fn take_back(step: Step, way_back: WayBack) -> Step? {
  made = try make_step(:take_back(step), way_back)
  if step.reopened().any(it => not made.choices_left.has(it)) { warn(telling.choices_not_back) }
  lost = step.ended().filter(it => not it.is_among(made.matches_left))
  warn_of(lost, step.before.design, :not_back)
  made
}

// Returns none, having said why, if the change is refused.
fn make_step(work: Work, way_back: WayBack) -> Step? {
  step = try carry_out(work, if_ended: :redesigned(way_back))
  count = step.reopened().size
  if count > 0 { warn(telling.reopened(count, way_back)) }
  step
}

// Asks first, and returns whether the rug was replaced.
pub fn put_on_loom(other: Rug) -> Bool {
  seen = copy @rug
  Question { title, detail } = telling.ask_to_replace(seen.order.name)
  is_agreed =
    await dialog.confirm(title, detail: detail, accept: "Replace it", is_destructive: true)
  is_agreed and replace_rug(seen, other)
}

fn replace_rug(seen: Rug, other: Rug) -> Bool {
  was_replaced = @store.change(it => {
    if it != seen { return false }
    it = copy other
    true
  })

  if was_replaced {
    set_painted(none)
    forget_steps()
  } else {
    warn(telling.not_replaced)
  }

  was_replaced
}
