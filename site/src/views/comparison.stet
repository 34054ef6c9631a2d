// The design and the woven rows side by side, aligned row by row, with the newest at the top.
import ../rules/pairing { Pairing }
import ../rules/wool { Row }
import ../workshop
import ./knots { Knots }

pub view Comparison() {
  live pairings = pairing.pairings(workshop.rug, workshop.plan).reversed()

  if @pairings.is_empty() {
    <p class="empty">"Once some rows are woven, each is set beside its row of the design here."</p>
  } else {
    <p class="lead">
      "Each woven row is beside the row of the design that it stands for. A dot marks a knot that differs."
    </p>
    <div class="easel">
      <div class="sheet" style.--knots="{workshop.rug.design.width}">
        <div class="pair heads" aria-hidden="true">
          <span></span><span>"Design"</span><span>"Row"</span><span>"Woven"</span><span></span>
        </div>
        <ol aria-label="Aligned rows">
          for position, pair in @pairings key position row_height 11 {
            is_top_of_band = position == 0 or @pairings[position - 1].place.band != pair.place.band
            <Pair pair={pair} is_top_of_band={is_top_of_band}/>
          }
        </ol>
      </div>
    </div>
  }
}

view Pair(pair: Pairing, is_top_of_band: Bool) {
  live verdict = match (pair.designed, pair.woven) {
    (_, none) => "left out"
    (none, _) => "extra"
    else => if pair.designed == pair.woven { "" } else { "differs" }
  }

  <li class="pair" class.differs={@verdict != ""} class.top={is_top_of_band}>
    <span class="band">
      if is_top_of_band { {workshop.rug.design.motif_of(pair.place.band).name} }
    </span>
    <Strip side="designed" row={pair.designed} beside={none}/>
    <span class="count">
      if pair.woven is not none { "{pair.index + 1}" }
    </span>
    <Strip side="woven" row={pair.woven} beside={pair.designed}/>
    <span class="verdict">{@verdict}</span>
  </li>
}

view Strip(side: Literal, row: Row?, beside: Row?) {
  if row is some(drawn) {
    <svg
      class={side}
      viewBox="0 0 {drawn.knots.size} 1"
      preserveAspectRatio="none"
      aria-hidden="true"
    >
      <Knots rows={[drawn]}/>
      if beside is some(other) and other != drawn {
        dots = drawn.differences(other).map(column => "M{column}.5 .5h0").join("")
        <path class="dots" d={dots}/>
        <path class="dots inner" d={dots}/>
      }
    </svg>
  } else {
    <span class="missing"></span>
  }
}
