// Where the weaver enters what she has woven. The next row starts out as the chart has it, so she
// only has to mark what she did differently.
import icons { Icon }
import ../rules/chart { Line }
import ../rules/notation
import ../rules/painting
import ../rules/wool { Row }
import ../workshop
import ./knots { Swatch }
import ./painter { Painter, Palette }
import ./telling
import ./typing { TypingDialog }
import ./words

const rows_in_view = 6

live rug = workshop.rug
live ahead = workshop.plan.remaining_rows()

pub view Weave() {
  var is_typing = false

  <Shortages/>
  if workshop.plan.remaining().first() is some(line) {
    <NextRow line={line}/>
  } else {
    <div class="empty">
      <Icon name={icons.scissors}/>
      <p>"The last row is woven. The rug is ready to cut from the loom."</p>
    </div>
  }
  <div class="row more">
    <AsCharted/>
    <button on.click={@is_typing = true}>"Type rows…"</button>
    <button
      class="ghost end"
      disabled={@rug.woven.is_empty()}
      on.click={workshop.unpick(@rug.woven.size - 1)}
    >
      <Icon name={icons.undo_2}/>
      "Unpick the last row"
    </button>
  </div>
  if @is_typing { <TypingDialog on.close={@is_typing = false}/> }
}

view Shortages() {
  if workshop.stocks.any(it => it.shortage is not none) {
    <div class="alert warning shortages" role="status">
      for index, stock in workshop.stocks key index {
        short = stock.shortage else continue
        <p>{telling.shortage(stock.weighing.wool, short, @rug.woven.size)}</p>
      }
    </div>
  }
}

view NextRow(line: Line) {
  live number = @rug.woven.size + 1
  live draft = workshop.painted else line.row
  live changed = @draft.differences(line.row).size

  <header class="row">
    <hgroup>
      <h2>"Row {@number}"</h2>
      <p>{telling.place(line.place, @rug.design, workshop.plan.counts[line.place.band])}</p>
    </hgroup>
    <div class="end"><Palette/></div>
  </header>
  <small class="muted">
    "In your row, click or drag over the knots that you tied differently, or type their letters."
  </small>
  <div class="easel">
    <div class="loom" style.--knots="{@rug.design.width}">
      <small>"The chart, from row {@number} up"</small>
      <Swatch id="chart-ahead" rows={@ahead.first_items(rows_in_view)} aria-hidden="true"/>
      <small><strong>"Your row {@number}"</strong></small>
      <Painter label="Your row" rows={[@draft]} on.paint={workshop.set_painted(value.first())}/>
      if @number > 1 {
        <small>"Woven, up to row {@number - 1}"</small>
        <Swatch id="woven-below" rows={@rug.woven.last_items(rows_in_view)} aria-hidden="true"/>
      }
    </div>
  </div>
  <Shortcuts draft={@draft} is_changed={@changed > 0}/>
  <div class="row">
    <button class="primary" on.click={_ = workshop.weave([@draft])}>"Add row {@number}"</button>
    <p class="reading">
      <strong>
        if @changed == 0 { "As charted" } else { "{@changed.with_noun("knot", "knots")} changed" }
      </strong>
      <code>{notation.write(@draft)}</code>
    </p>
  </div>
}

// The usual slips, each at one press.
view Shortcuts(draft: Row, is_changed: Bool) {
  live border = @rug.design.border()

  <div class="row tools">
    <button class="small" on.click={workshop.set_painted(painting.nudge(draft, -1, @border))}>
      <Icon name={icons.arrow_left}/>
      "Shift left"
    </button>
    <button class="small" on.click={workshop.set_painted(painting.nudge(draft, 1, @border))}>
      <Icon name={icons.arrow_right}/>
      "Shift right"
    </button>
    <button
      class="small"
      disabled={@rug.woven.is_empty()}
      on.click={workshop.set_painted(@rug.woven.last())}
    >
      "Repeat the last row"
    </button>
    <button class="small" disabled={@ahead.size < 2} on.click={workshop.set_painted(@ahead.get(1))}>
      "Skip to the next"
    </button>
    <button class="ghost small" disabled={not is_changed} on.click={workshop.set_painted(none)}>
      "Back to the chart"
    </button>
  </div>
}

// Several rows at once. Left blank, it goes to the next natural place to stop.
view AsCharted() {
  var count: Int? = none
  live usual = workshop.plan.next_stint().size
  live wanted = @count else @usual
  live has_draft = workshop.painted is not none and workshop.painted != @ahead.first()

  fn add() {
    if workshop.weave(@ahead.first_items(@wanted).list()) { @count = none }
  }

  if not @ahead.is_empty() {
    <form class="row" on.submit={add()}>
      <input
        aria-label="Rows woven as charted"
        inputmode="numeric"
        placeholder="{@usual}"
        value={edit @count}
      />
      <button disabled={@has_draft or not (1 <= @wanted <= @ahead.size)}>
        if 1 <= @wanted <= @ahead.size {
          "Add {words.rows(@wanted)} as charted"
        } else {
          "Choose 1 to {@ahead.size} rows"
        }
      </button>
    </form>
  }
}
