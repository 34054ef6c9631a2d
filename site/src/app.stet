// The page: a picture of the rug on one side, and the weaver's bench on the other.
import ./views/knots { PileTexture }
import ./views/picture { Picture }
import ./views/progress { Progress }
import ./workshop

view Page() {
  <div class="page">
    <PileTexture/>
    <header class="masthead">
      <hgroup>
        <h1>"The Rug So Far"</h1>
        <p>{workshop.rug.order.name}</p>
      </hgroup>
    </header>
    <aside class="wall" aria-label="The rug"><Picture/></aside>
    <main class="bench">
      <Progress/>
    </main>
  </div>
}
