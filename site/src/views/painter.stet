// A grid of knots to paint, with a pointer or the keyboard, and the wools to paint it with.
import ../rules/painting { Spot, Spread }
import ../rules/wool { Row, Wool }
import ./knots { Knots }

var brush = Wool.nila

pub view Palette() {
  <div class="wools" role="group" aria-label="Wool to paint with">
    for wool in Wool.all key wool {
      <button
        class="plain"
        class.pale={wool is :ivory | :saffron | :rose}
        aria-label={wool.label}
        data-tip={wool.label}
        aria-pressed={@brush == wool}
        style.background-color={wool.color}
        on.click={@brush = wool}
      >
        "{wool.letter}"
      </button>
    }
  </div>
}

// A stroke is sent once, when it ends, so one that's interrupted changes nothing.
pub view Painter(label: Str, rows: List<Row>, spread: Spread = Spread {}, on.paint: List<Row>) {
  var stroke = List<Spot>()
  var aim = Spot { column: 0, row: 0 }
  live width = rows[0].knots.size
  live cursor = within(@aim, @width, rows.size)

  fn spot_at(event: PointerEvent) -> Spot {
    column = (event.x / event.width * F64(@width)).floor().to_int_clamped(0, @width - 1)
    from_top = (event.y / event.height * F64(rows.size)).floor().to_int_clamped(0, rows.size - 1)
    Spot { column, row: rows.size - 1 - from_top }
  }

  fn follow(event: PointerEvent) {
    @aim = spot_at(event)
    last = @stroke.last() else return
    @stroke.append(painting.line(last, @aim))
  }

  fn lift() {
    spots = replace(edit @stroke, [])
    if not spots.is_empty() { on.paint(painting.paint(rows, spots, @brush, spread)) }
  }

  fn move_by(across: Int, up: Int) {
    @aim = Spot { column: @cursor.column + across, row: @cursor.row + up }
  }

  fn tie(wool: Wool) {
    @brush = wool
    on.paint(painting.paint(rows, [@cursor], wool, spread))
    move_by(1, 0)
  }

  fn press(event: KeyEvent) {
    if event.ctrl or event.meta or event.alt { return }
    match event.key {
      "ArrowLeft" => move_by(-1, 0)
      "ArrowRight" => move_by(1, 0)
      "ArrowUp" => move_by(0, 1)
      "ArrowDown" => move_by(0, -1)
      "Home" => move_by(-@width, 0)
      "End" => move_by(@width, 0)
      "Escape" => @stroke = []
      " " => tie(@brush)
      else =>
        tie(Wool.all.first_where(it => event.key.equals_no_case_ascii("{it.letter}")) else return)
    }

    event.prevent_default()
    Window.scroll_into_view("cursor")
  }

  <svg
    class="painter"
    class.one-row={rows.size == 1}
    viewBox="0 0 {@width} {rows.size}"
    preserveAspectRatio="none"
    role="application"
    aria-label={label}
    tabindex="0"
    on.pointerdown={if event.button == 0 { @stroke = [spot_at(event)] }}
    on.pointermove={follow(event)}
    on.pointerup={lift()}
    on.pointercancel={@stroke = []}
    on.keydown={press(event)}
  >
    <Knots rows={painting.paint(rows, @stroke, @brush, spread)}/>
    <rect
      id="cursor"
      class="cursor"
      x={@cursor.column}
      y={rows.size - 1 - @cursor.row}
      width="1"
      height="1"
    />
  </svg>
  <span class="sr-only" aria-live="polite">
    "Knot {@cursor.column + 1}: {rows[@cursor.row].knots[@cursor.column].label}"
  </span>
}

fn within(spot: Spot, width: Int, height: Int) -> Spot {
  Spot { column: spot.column.clamp(0, width - 1), row: spot.row.clamp(0, height - 1) }
}
