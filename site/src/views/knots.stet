// Draws rows of knots. Each knot is a unit square, and the first row is at the bottom, as on a
// loom.
import ../rules/wool { Row, Wool }

// One path for each wool, since a rug has thousands of knots.
pub view Knots(rows: [Row]) {
  for wool, path in paths_of(rows) key wool {
    <path class="wool" data-wool={wool.name} stroke={wool.color} d={path}/>
  }
  <rect class="pile" width={rows.first()?.knots.size else 0} height={rows.size}/>
}

// Some rows as a picture of their own.
pub view Swatch(rows: [Row], ...svg) {
  <svg class="swatch" viewBox="0 0 {rows.first()?.knots.size else 1} {max(rows.size, 1)}" ...>
    <Knots rows={rows}/>
  </svg>
}

// The page draws this once. It shades each knot, so that they can be counted.
pub view PileTexture() {
  <svg class="definitions" aria-hidden="true">
    <defs>
      <pattern id="pile" width="1" height="1" patternUnits="userSpaceOnUse">
        <path
          d="M0 0H1V1H0Z M.5 .04Q.96 .04 .96 .5T.5 .96 .04 .5 .5 .04Z"
          fill-rule="evenodd"
          fill="#2b1608"
          opacity=".2"
        />
        <ellipse cx=".44" cy=".36" rx=".26" ry=".18" fill="#fff" opacity=".11"/>
      </pattern>
    </defs>
  </svg>
}

// Each run of knots is a stroke through their middles.
fn paths_of(rows: [Row]) -> Map<Wool, Text> {
  var paths = Map<Wool, Text>()
  for index, row in rows {
    for run in row.runs() {
      paths.get_or_insert(run.wool, "").add("M{run.start} {rows.size - 1 - index}.5h{run.count}")
    }
  }

  paths
}
