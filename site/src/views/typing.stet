// A dialog for typing or pasting many woven rows at once.
import widgets/dialog
import ../rules/notation { BadLine }
import ../rules/wool { Row }
import ../workshop
import ./knots { Swatch }
import ./words

type Reading = rows(List<Row>) | problem(Text)

fn read(text: Str, width: Size) -> Reading {
  :rows(notation.read_rows(text, width) catch bad { return :problem(explain(bad, width)) })
}

fn explain(bad: BadLine, width: Int) -> Text {
  match bad.problem {
    :unknown_letter(letter) => "Line {bad.line} has “{letter}”, which isn't the letter of a wool."
    :count_without_wool => "Line {bad.line} ends with a number that has no wool after it."
    :too_many => "Line {bad.line} has more than {width} knots."
    :too_few(knots) => "Line {bad.line} has {knots.with_noun("knot", "knots")}, and needs {width}."
  }
}

pub view TypingDialog(on.close) {
  live reading = read(workshop.typed, workshop.rug.design.width)
  live rows = if @reading is :rows(found) { found } else { List<Row>() }
  live example = workshop.plan.remaining().first_items(3).map(line => notation.write(line.row))

  fn add() {
    if not workshop.weave(@rows) { return }
    workshop.set_typed("")
    on.close()
  }

  <dialog.Dialog aria-label="Type rows" class="roomy" on.close={on.close()}>
    <form on.submit={add()}>
      <h2>"Type rows"</h2>
      <label>
        "One row on each line, starting with row {workshop.rug.woven.size + 1}"
        <textarea
          id="typed-rows"
          autofocus
          spellcheck="false"
          placeholder={@example.join("\n")}
          value={workshop.typed}
          on.input={workshop.set_typed(value)}
        ></textarea>
      </label>
      <small class="muted">
        "Go from left to right. “3M 2I” and “MMMII” are both three knots of madder and two of ivory. "
        {words.wool_key()}
      </small>
      if @reading is :problem(message) {
        <p class="alert danger" role="alert">{message}</p>
      } else if not @rows.is_empty() {
        <Swatch rows={@rows} class="preview" role="img" aria-label="The typed rows"/>
      }
      <footer>
        <button type="button" on.click={on.close()}>"Close"</button>
        <button class="primary" disabled={@rows.is_empty()}>"Add {words.rows(@rows.size)}"</button>
      </footer>
    </form>
  </dialog.Dialog>
}
