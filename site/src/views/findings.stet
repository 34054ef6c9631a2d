// A card for each departure, on which the weaver keeps it, echoes it or unpicks it.
import icons { Icon }
import ../rules/amendments { Accepted, Change, Departure }
import ../rules/choices
import ../rules/outlook { Finding }
import ../rules/wool { Row }
import ../workshop
import ./knots { Knots }
import ./telling

pub view Findings() {
  if workshop.findings.is_empty() {
    <div class="empty">
      <Icon name={icons.check}/>
      if workshop.rug.woven.is_empty() {
        <p>"Nothing is woven yet. Enter the first rows under Weave."</p>
      } else {
        <p>"Every woven row follows the chart."</p>
      }
    </div>
  } else {
    <p class="lead">
      "These are the places where the woven rows leave the chart. "
      <strong>"Keep"</strong>
      " one as it is, or "
      <strong>"echo"</strong>
      " it further up, so that the rest of the rug answers it."
    </p>
    <ol class="findings" tabindex="-1">
      for finding in workshop.findings key finding.number { <Card finding={finding}/> }
    </ol>
  }
}

view Card(finding: Finding) {
  departure = finding.departure

  <li
    id="finding-{finding.number}"
    class="finding"
    class.open={finding.accepted is none}
    tabindex="-1"
  >
    <header>
      <span class="number">"{finding.number}"</span>
      <hgroup>
        <h2>{telling.title(departure)}</h2>
        <small>{telling.whereabouts(departure, workshop.rug.design)}</small>
      </hgroup>
      <button class="ghost small end" on.click={workshop.unpick(departure.first)}>
        "Unpick to here"
      </button>
    </header>
    <div class="closeups">
      <CloseUp caption="Charted" departure={departure} changes={departure.charted}/>
      <CloseUp caption="Woven" departure={departure} changes={departure.changes}/>
    </div>
    <footer>
      if finding.accepted is some(accepted) {
        <p role="status"><Icon name={icons.check}/>{telling.outcome(accepted.choice, finding)}</p>
        <button class="small end" on.click={workshop.reconsider(accepted)}>"Reconsider"</button>
      } else {
        for offer in choices.offered(workshop.rug, workshop.plan, departure) key offer.choice {
          <button class="small" on.click={workshop.accept(offer)}>
            {telling.offer(offer.choice)}
          </button>
        }
      }
    </footer>
  </li>
}

// The rows that differ, between a little of the motif on either side, which is drawn faintly.
view CloseUp(caption: Str, departure: Departure, changes: [Change]) {
  (below, changed, above) = excerpt(departure, changes)
  width = workshop.rug.design.width
  height = below.size + changed.size + above.size

  <figure>
    <svg class="swatch" viewBox="0 0 {width} {max(height, 1)}" aria-hidden="true">
      <Knots rows={below + changed + above}/>
      <rect class="veil" width={width} height={above.size}/>
      <rect class="veil" y={height - below.size} width={width} height={below.size}/>
      if changed.is_empty() { <path class="gap" d="M0 {above.size}h{width}"/> }
    </svg>
    <figcaption>{caption}</figcaption>
  </figure>
}

fn excerpt(departure: Departure, changes: [Change]) -> (List<Row>, List<Row>, List<Row>) {
  motif = workshop.rug.design.rows_of(departure.band)
  (first, end) = (changes[0].row, changes[changes.size - 1].row + 1)
  var changed = List<Row>()
  for row in first..end {
    changed.extend(changes.first_where(change => change.row == row)?.rows else [motif[row]])
  }

  // What's above the top of the loom hasn't been woven, so it isn't shown as if it had.
  is_at_top = departure.end == workshop.rug.woven.size and departure.kind != :omitted
  above = motif[end..].first_items(if is_at_top { 0 } else { 2 })
  (motif[..first].last_items(2).list(), changed, above.list())
}
