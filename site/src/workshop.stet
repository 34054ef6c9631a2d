// The rug on the loom, which is saved in the browser, and all that follows from it. The views
// change it only through the functions here.
import storage
import widgets/dialog
import widgets/toasts
import ./rules/amendments { Accepted }
import ./rules/gauge { Millimeters }
import ./rules/outlook
import ./rules/plan { Plan }
import ./rules/sample
import ./rules/wool { Row }
import ./rules/yarn { Yarn }

// Weeks of weaving mustn't be lost to a crash, which is what this area guards against.
live store = storage.slot("rug", sample.half_woven(), area: :unsent)

pub live rug = @store.value
pub live plan = Plan(@rug)
pub live lengths = outlook.lengths(@rug, @plan)
pub live findings = outlook.findings(@rug, @plan)

pub fn measure(length: Millimeters) { @store.change(it => it.measure(length)) }

pub fn set_yarn(yarn: Yarn) { @store.change(it => it.order.yarn = yarn) }

// Returns false, having said why, if the rows weren't added.
pub fn weave(rows: List<Row>) -> Bool {
  @store.change(it => it.weave(rows)) catch refusal {
    toasts.show(refusal.message, kind: :error)
    return false
  }

  true
}

pub fn accept(accepted: Accepted) {
  @store.change(it => it.accept(accepted)) catch refusal {
    toasts.show(refusal.message, kind: :error)
  }
}

pub fn reconsider(accepted: Accepted) { @store.change(it => it.reconsider(accepted)) }

// Asks first, since this is the only way that a woven row can be lost.
pub action unpick(kept: Size) {
  skip if running

  seen = copy @rug.woven
  count = (seen.size - kept).with_noun("row", "rows")
  detail = if kept == 0 { "The loom will be empty." } else { "The rug goes back to row {kept}." }
  if not await dialog.confirm(
    "Unpick {count}?",
    detail: detail,
    accept: "Unpick",
    is_destructive: true,
  ) {
    return
  }

  take_out(seen, kept)
}

// Another tab may have woven more since the rows were `seen`, while the question was open.
fn take_out(seen: List<Row>, kept: Size) {
  was_unpicked = @store.change(it => {
    if it.woven != seen { return false }
    it.unpick(kept)
    true
  })

  if not was_unpicked {
    toasts.show("The rug has changed, so nothing was unpicked.", kind: :warning)
  }
}
