// A card for each departure, on which the weaver keeps it, echoes it or unpicks it.
import icons { Icon }
import ../rules/amendments { Departure }
import ../rules/chart
import ../rules/choices
import ../rules/departures
import ../rules/outlook { Finding }
import ../rules/wool { Row }
import ../workshop
import ./knots { Knots }
import ./telling

table Side | caption: Str {
  charted  | "Charted"
  woven    | "Woven"
}

live worked = departures.worked_cells(workshop.rug, workshop.plan)

pub view Findings() {
  if workshop.findings.is_empty() {
    <div class="empty">
      <Icon name={icons.check}/>
      if workshop.rug.woven.is_empty() {
        <p>"Nothing is woven yet. Enter the first rows under Weave."</p>
      } else {
        <p>"Every woven row follows the chart."</p>
      }
    </div>
  } else {
    <p class="lead">
      "These are the places where the woven rows leave the chart. "
      <strong>"Keep"</strong>
      " one as it is, or "
      <strong>"echo"</strong>
      " it further up, so that the rest of the rug answers it."
    </p>
    <ol class="findings" tabindex="-1">
      for finding in workshop.findings key finding.number { <Card finding={finding}/> }
    </ol>
  }
}

view Card(finding: Finding) {
  departure = finding.departure

  <li
    id="finding-{finding.number}"
    class="finding"
    class.open={finding.accepted is none}
    tabindex="-1"
  >
    <header>
      <span class="number">"{finding.number}"</span>
      <hgroup>
        <h2>{telling.title(departure)}</h2>
        <small>{telling.whereabouts(departure, workshop.rug.design)}</small>
      </hgroup>
      <button class="ghost small end" on.click={workshop.unpick(departure.first)}>
        "Unpick to here"
      </button>
    </header>
    <div class="closeups">
      <CloseUp side={:charted} departure={departure}/>
      <CloseUp side={:woven} departure={departure}/>
    </div>
    <footer>
      if finding.accepted is some(accepted) {
        <p role="status"><Icon name={icons.check}/>{telling.outcome(accepted.choice, finding)}</p>
        <button class="small end" on.click={workshop.reconsider(accepted)}>"Reconsider"</button>
      } else {
        for offer in choices.offered(workshop.rug, workshop.plan, departure) key offer.choice {
          <button class="small" on.click={workshop.accept(offer)}>
            {telling.offer(offer.choice)}
          </button>
        }
      }
    </footer>
  </li>
}

// The rows that differ, between a little of the motif on either side, which is drawn faintly.
view CloseUp(side: Side, departure: Departure) {
  (below, changed, above) = excerpt(side, departure)
  width = workshop.rug.design.width
  height = below.size + changed.size + above.size

  <figure>
    <svg class="swatch" viewBox="0 0 {width} {max(height, 1)}" aria-hidden="true">
      <Knots rows={below + changed + above}/>
      <rect class="veil" width={width} height={above.size}/>
      <rect class="veil" y={height - below.size} width={width} height={below.size}/>
      if changed.is_empty() { <path class="gap" d="M0 {above.size}h{width}"/> }
    </svg>
    <figcaption>{side.caption}</figcaption>
  </figure>
}

// The motif's other rows may have echoes or departures of their own. Those above the top of the
// loom haven't been woven, so they aren't shown.
fn excerpt(side: Side, departure: Departure) -> (List<Row>, List<Row>, List<Row>) {
  var motif = List.filled(workshop.rug.design.height_of(departure.band), List<Row>())
  for it in @worked {
    if not departure.its_repeat().has(it.cell.place) { continue }
    motif[it.cell.place.row] = if side == :woven { it.rows[..it.count].list() } else { it.charted }
  }

  changes = if side == :woven { departure.changes } else { departure.charted }
  for change in changes { motif[change.row] = change.rows }
  (first, end) = (changes[0].row, changes[changes.size - 1].row + 1)
  (below, above) = (motif[..first].flatten(), motif[end..].flatten())
  (below.last_items(2).list(), motif[first..end].flatten(), above.first_items(2).list())
}
