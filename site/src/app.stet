// The page: a picture of the rug on one side, and the weaver's bench on the other.
import widgets/dialog
import widgets/toasts
import widgets/tooltips
import ./rules/rug { Rug }
import ./views/bench { Bench }
import ./views/knots { PileTexture }
import ./views/picture { Picture }
import ./views/progress { Progress }
import ./workshop

// Rows are unpicked only after the weaver has said yes.
claim before Rug.unpick(_, _) { dialog.confirm returned true }

view Page() {
  <div class="page">
    <PileTexture/>
    <header class="masthead">
      <hgroup>
        <h1>"The Rug So Far"</h1>
        <p>{workshop.rug.order.name}</p>
      </hgroup>
    </header>
    <aside class="wall" aria-label="The rug"><Picture/></aside>
    <main class="bench">
      <Progress/>
      <Bench/>
    </main>
    <dialog.ConfirmDialog/>
    <toasts.ToastList/>
    <tooltips.Tooltips/>
  </div>
}
