// The page: a picture of the rug on one side, and the weaver's bench on the other.
import widgets/dialog
import widgets/toasts
import widgets/tooltips
import ./rules/rug { Rug }
import ./views/bench { Bench }
import ./views/filing { Filing }
import ./views/knots { PileTexture }
import ./views/picture { Picture }
import ./views/progress { Progress }
import ./workshop

// Rows are unpicked, and a rug is taken off the loom, only after the weaver has said yes.
claim before workshop.replace_rug(_, _) { dialog.confirm(accept: "Replace it") returned true }
claim before workshop.take_out(_, _) { dialog.confirm(accept: "Unpick") returned true }
claim before Rug.unpick(_, _) { dialog.confirm(accept: "Unpick") returned true }

// There's no way around those. Whatever else saves the rug is `Work`, which keeps its rows.
claim never uses Storage.set except [
  workshop.save,
  workshop.take_out,
  workshop.replace_rug,
  workshop.set_entry,
]

view Page() {
  <div class="page">
    <PileTexture/>
    <header class="masthead">
      <hgroup>
        <h1>"The Rug So Far"</h1>
        <p>{workshop.rug.order.name}</p>
      </hgroup>
      <Filing/>
    </header>
    <aside class="wall" aria-label="The rug"><Picture/></aside>
    <main class="bench">
      if workshop.is_unreadable {
        <p class="alert warning" role="alert">
          "The rug that this browser saved couldn't be read, so this is the sample. If you saved a copy, open that."
        </p>
      }
      <Progress/>
      <Bench/>
    </main>
    <dialog.ConfirmDialog/>
    <toasts.ToastList/>
    <tooltips.Tooltips/>
  </div>
}
