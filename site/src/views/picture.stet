// The design and the rug on the loom, side by side and to one scale.
import extra/zoomable { Zoomable }
import ../rules/outlook { Extent, Finding, Rows }
import ../rules/wool { Row }
import ../workshop
import ./knots { Knots }
import ./words

const rug_width = 196.0
const design_left = 40.0
const loom_left = 284.0
const loom_right = loom_left + rug_width
const floor = 716.0
const tallest = 680.0

live rug = workshop.rug
live designed_rows = @rug.design.rows()
live designed_length = @rug.order.planned.length_of(@designed_rows.size)

live longest = max(
  max(@designed_length, @rug.order.length),
  max(workshop.lengths.finished, workshop.lengths.unadjusted),
)

// How far down the picture a length or a number of rows comes.
fn at_length(millimeters: F64) -> F64 { floor - millimeters * tallest / F64(@longest) }
fn in_design(rows: Int) -> F64 { at_length(F64(rows) * @rug.order.planned.row_height()) }
fn on_loom(rows: Int) -> F64 { at_length(F64(rows) * @rug.gauge().row_height()) }

pub view Picture() {
  live finished_rows = @rug.woven + workshop.plan.remaining_rows()

  <Zoomable label="The design and the rug" class="picture" fills>
    <svg
      viewBox="0 0 530 790"
      role="img"
      aria-label="The design, beside the rug as it will be finished"
    >
      <g class="ruler"><Ruler/></g>
      for index, extent in outlook.extents(@rug, workshop.plan) key index {
        <Ribbon extent={extent} is_flexible={@rug.design.bands[index].leeway is not none}/>
      }
      <Overrun/>
      <g id="design-rug">
        <Cloth rows={@designed_rows} left={design_left} top={in_design(@designed_rows.size)}/>
      </g>
      <g id="loom-rug">
        <Cloth rows={@finished_rows} left={loom_left} top={on_loom(@finished_rows.size)}/>
      </g>
      <Unwoven/>
      <OrderedLine/>

      // The outer marks come first, so that their lines pass behind an echo in the same rows.
      for finding in workshop.findings.sorted_by(it => it.number % 2) key finding.number {
        <Marks finding={finding}/>
      }
      <text class="caption" x={design_left} y="758">"As designed"</text>
      <text class="caption" x={loom_left} y="758">"On the loom"</text>
      <rect class="ribbon flexible" x={design_left} y="768" width="18" height="10"/>
      <text x={design_left + 24.0} y="777">"A flexible band"</text>
    </svg>
  </Zoomable>
}

view Cloth(rows: [Row], left: F64, top: F64) {
  <line class="fringe" x1={left} x2={left + rug_width} y1={floor + 10.0} y2={floor + 10.0}/>
  <svg
    x={left}
    y={top}
    width={rug_width}
    height={floor - top}
    viewBox="0 0 {@rug.design.width} {rows.size}"
    preserveAspectRatio="none"
  >
    <Knots rows={rows}/>
  </svg>
  <rect class="selvedge" x={left} y={top} width={rug_width} height={floor - top}/>
}

// Bare warp threads lie over the rows that are still to be woven, above the weaver's comb.
view Unwoven() {
  live top = on_loom(workshop.plan.total_rows())
  live fell = on_loom(@rug.woven.size)

  if @top < @fell {
    <rect class="unwoven" x={loom_left} y={@top} width={rug_width} height={@fell - @top}/>
    <line
      class="warp"
      x1={loom_left}
      x2={loom_right}
      y1={(@top + @fell) / 2.0}
      y2={(@top + @fell) / 2.0}
      stroke-width={@fell - @top}
    />
    <rect
      class="comb"
      x={loom_left - 9.0}
      y={@fell - 3.0}
      width={rug_width + 18.0}
      height="3"
      rx="1.5"
    />
  }
}

// Joins a band of the design to the same band of the rug.
view Ribbon(extent: Extent, is_flexible: Bool) {
  (left, middle) = (design_left + rug_width, (design_left + rug_width + loom_left) / 2.0)
  (from_low, from_high) = (in_design(extent.designed.first), in_design(extent.designed.end))
  (to_low, to_high) = (on_loom(extent.finished.first), on_loom(extent.finished.end))
  lower = "M{left} {from_low}C{middle} {from_low} {middle} {to_low} {loom_left} {to_low}"
  upper = "V{to_high}C{middle} {to_high} {middle} {from_high} {left} {from_high}Z"

  <path class="ribbon" class.flexible={is_flexible} d={lower + upper}/>
}

view Ruler() {
  step = [100, 200, 500, 1000, 2000].first_where(step => @longest <= step * 12) else @longest / 10

  for mark in 0..=@longest / step {
    y = at_length(F64(mark * step))
    <line class="tick" x1="31" x2="36" y1={y} y2={y}/>
    <text class="measure" x="27" y={y + 4.0}>"{mark * step / 10}"</text>
  }
}

view OrderedLine() {
  y = at_length(F64(@rug.order.length))

  <line class="ordered" x1="31" x2={loom_right + 9.0} y1={y} y2={y}/>
  <text class="note" x={design_left} y={y - 7.0}>"Ordered: {words.cm(@rug.order.length)}"</text>
}

// The length that the redrawn chart saves.
view Overrun() {
  lengths = workshop.lengths

  if lengths.unadjusted > lengths.finished {
    (top, bottom) = (at_length(F64(lengths.unadjusted)), at_length(F64(lengths.finished)))
    <rect class="overrun" x={loom_left} y={top} width={rug_width} height={bottom - top}/>
    <text class="note faint" x={loom_left} y={top - 7.0}>
      "{words.cm(lengths.unadjusted)} if not redrawn"
    </text>
  }
}

view Marks(finding: Finding) {
  <g class="marks" class.open={finding.accepted is none}>
    <Mark
      rows={Rows { first: finding.departure.first, end: finding.departure.end }}
      number={finding.number}
    />
    for index, echo in finding.echoes key index {
      <g class="echo"><Mark rows={echo} number={finding.number}/></g>
    }
  </g>
}

// Neighboring marks take turns to stand further out, so that they don't hide each other.
view Mark(rows: Rows, number: Int) {
  (low, high) = (on_loom(rows.first), on_loom(rows.end))
  (x, y) = (loom_right + if number % 2 == 1 { 19.0 } else { 38.0 }, (low + high) / 2.0)

  <path class="bracket" d="M{loom_right + 2.0} {low}h4V{high}h-4M{loom_right + 6.0} {y}H{x}"/>
  <circle cx={x} cy={y} r="9"/>
  <text x={x} y={y + 4.0}>"{number}"</text>
}
