// How numbers are put into words, and read from fields.
import ../rules/gauge { Millimeters }
import ../rules/wool { Wool }

// A length as it's typed, whose units are millimeters.
pub type Centimeters = Decimal(1)

pub const length_problem = "Give a length from 0.1 to 2,000 cm."

pub fn to_millimeters(typed: Centimeters?) -> Millimeters? { Millimeters.of((try typed).units) }

pub fn cm(millimeters: Int) -> Text { "{Centimeters.units(millimeters)}".replace(".0", "") + " cm" }

pub fn against_order(overshoot: Int) -> Text {
  if overshoot == 0 { return "just as ordered" }
  "{cm(overshoot.abs())} {if overshoot > 0 { "over" } else { "under" }} the order"
}

// What each letter stands for. A line never breaks between a letter and its wool.
pub fn wool_key() -> Text {
  Wool.all.map(wool => "{wool.letter}\u{a0}{wool.label}").join(" · ")
}

pub fn rows(count: Int) -> Text { count.with_noun("row", "rows") }

// Numbers the rows from `first` up to but not including `end`. A weaver counts them from 1.
pub fn number_range(first: Int, end: Int) -> Text {
  if end <= first + 1 { "{first + 1}" } else { "{first + 1}–{end}" }
}

pub fn row_range(first: Int, end: Int) -> Text {
  "{if end <= first + 1 { "row" } else { "rows" }} {number_range(first, end)}"
}

expect [cm(1860), cm(1858), cm(5), cm(0)] == ["186 cm", "185.8 cm", "0.5 cm", "0 cm"]
expect [row_range(2, 3), row_range(2, 5)] == ["row 3", "rows 3–5"]
