// The page's controls, for tests that try each of them in turn.
import test_tabs { BrowserTab }
import ./page_helpers { enter, go_to, move_band }
import ./rules/amendments { Choice }
import ./rules/helpers { blue_tip, decide, diamond, hem, row, rug_with, wave }
import ./rules/rug { Rug }

// The sampler, with a choice in each of its first three bands and one card still open. A change to
// the design reopens some of the choices or none, depending on what it is.
pub fn busy_rug() -> Rug {
  waves = wave + [row("5N 5S 5N"), wave[1], wave[0], row("O 4T 5N 5T")]
  var rug = rug_with([hem[0]] + hem + blue_tip + diamond + waves)
  for choice in [Choice.keep, :always, :mirror] { decide(edit rug, choice) }
  rug.measure(250)
  rug
}

// Each way to change the design.
pub type Drafting =
  | add_band
  | remove_band
  | move_band
  | change_motif
  | change_repeats
  | flip_band
  | fix_band
  | raise_least
  | lower_most
  | paint
  | add_row
  | remove_row
  | rename_motif
  | add_motif

pub fn Drafting.carry_out(self, tab: BrowserTab) {
  go_to(tab, "Design")
  is_for_motif = self is :paint | :add_row | :remove_row | :rename_motif | :add_motif
  tab.click(if is_for_motif { "Motifs" } else { "Bands" })
  match self {
    :add_band => tab.click("Add a band")
    :remove_band => tab.click("Remove band 7")
    :move_band => move_band(tab, 1, 1)
    :change_motif => tab.type("Motif of band 6", "Wave")
    :change_repeats => enter(tab, "Repeats of band 2", "3")
    :flip_band => tab.click("Weave band 1 upside down")
    :fix_band => tab.click("Band 5 is flexible")
    :raise_least => enter(tab, "Fewest repeats of band 3", "2")
    :lower_most => enter(tab, "Most repeats of band 3", "2")
    :paint => tab.press_in("The motif's knots", "r")
    :add_row => tab.click("Add a row on top")
    :remove_row => tab.click("Remove the top row")
    :rename_motif => enter(tab, "Its name", "Selvedge")
    :add_motif => tab.click("New motif")
  }
}
