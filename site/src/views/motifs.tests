import test_tabs { BrowserTab, css }
import ../page_helpers { drawn_rows, go_to, open_with }
import ../rules/helpers { hem, row, rug_with, sampler }

with test_tabs

const grid = "The motif's knots"

fn drawing() -> BrowserTab {
  tab = open_with(rug_with([]))
  go_to(tab, "Design")
  tab.click("Motifs")
  tab
}

test "a stroke is mirrored into every band of its motif, and is one step to undo" {
  tab = drawing()
  tab.point_at(grid, 1.5, 2.5)
  tab.pointer_down()
  tab.point_at(grid, 2.5, 2.5)
  tab.pointer_up()
  painted = row("C 2N 9C 2N C")
  expect drawn_rows(tab, "#design-rug") == [painted] + sampler().rows()[1..44] + [painted]
  tab.click("Undo")
  expect drawn_rows(tab, ".painter") == hem and tab.is_disabled("Undo")
}

test "a knot can be repeated across the row" {
  tab = drawing()
  tab.click("Mirror")
  tab.type("Repeat every so many knots", "6")
  for key in ["up", "t"] { tab.press_in(grid, key) }
  expect drawn_rows(tab, ".painter") == [hem[0], row("T 5S T 5S T 2S"), hem[2]]
}

test "a motif grows and shrinks, but keeps one row" {
  tab = drawing()
  tab.click("Add a row on top")
  expect drawn_rows(tab, ".painter") == hem + [hem[2]]
  for _ in 0..3 { tab.click("Remove the top row") }
  expect tab.is_disabled("Remove the top row")
  expect tab.texts(css(".usage")) == ["1 row. Used in 2 bands."]
}

test "a new motif can be named and woven, and undoing it leaves the editor on another" {
  tab = drawing()
  tab.click("New motif")
  tab.type("Its name", "Comb")
  tab.press("enter")
  tab.click("Bands")
  tab.type("Motif of band 1", "Comb")
  tab.click("Motifs")
  expect tab.is_disabled("Delete this motif")
  for _ in 0..3 { tab.click("Undo") }
  expect tab.value("Its name") == "Ground"
}

test "deleting a motif that isn't used leaves the bands as they were" {
  tab = drawing()
  tab.click("Bands")
  for label in ["Remove band 7", "Remove band 1", "Motifs", "Delete this motif"] {
    tab.click(label)
  }

  expect drawn_rows(tab, "#design-rug") == sampler().rows()[3..42]
  expect tab.value("Its name") == "Diamond"
}
