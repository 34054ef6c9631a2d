import test_tabs { BrowserTab, css }
import ../page_helpers { open_with }
import ../rules/helpers { blue_tip, hem, rug_with }

with test_tabs

// The length that a height in the picture stands for, going by the ruler's marks.
fn millimeters_at(tab: BrowserTab, y: F64) -> Int {
  zero = number(tab, ".ruler line:nth-of-type(1)", "y1")
  ten_cm = number(tab, ".ruler line:nth-of-type(2)", "y1")
  ((zero - y) * 100.0 / (zero - ten_cm)).round().to_int_clamped(-1, 9999)
}

fn length_at(tab: BrowserTab, selector: Str, attribute: Str) -> Int {
  millimeters_at(tab, number(tab, selector, attribute))
}

fn number(tab: BrowserTab, selector: Str, attribute: Str) -> F64 {
  tab.attribute(css(selector), attribute)?.to_float() else panic("that isn't a number")
}

// At 12 mm a row, 45 rows would be 540 mm. The order of 480 takes 40.
test "everything in the picture is at its true length" {
  var measured = rug_with(hem + blue_tip, ordered: 480)
  measured.measure(120)
  tab = open_with(measured)
  tab.click("Echo at the far end")
  expect tab.texts(css(".ruler text")) == ["0", "10", "20", "30", "40", "50"]
  expect length_at(tab, "#design-rug > svg", "y") == 450
  expect length_at(tab, "#loom-rug > svg", "y") == 480
  expect length_at(tab, ".ordered", "y1") == 480
  expect length_at(tab, ".overrun", "y") == 540
  expect number(tab, ".unwoven", "height") / number(tab, "#loom-rug > svg", "height") > 0.749
  expect number(tab, ".unwoven", "height") / number(tab, "#loom-rug > svg", "height") < 0.751

  // The departure is in the middle of the fourth row, and its echo in the fourth from the top.
  expect length_at(tab, ".marks > circle", "cy") == 42
  expect length_at(tab, ".echo circle", "cy") == 438
  expect tab.count(css("path.ribbon")) == 7 and tab.count(css("path.ribbon.flexible")) == 3
}

test "a band's ribbon runs from its place in the design to its place in the rug" {
  var measured = rug_with(hem)
  measured.measure(36)
  tab = open_with(measured)
  path = tab.attribute(css("svg[role=img] > path:first-of-type"), "d") else ""
  heights = path.replace("C", " ").replace("V", " V").replace("Z", "").words().list()
  on_rug = heights.first_where(word => word.starts_with("V"))?.strip_prefix("V")?.to_float()
  expect millimeters_at(tab, heights.last()?.to_float() else 0.0) == 30
  expect millimeters_at(tab, on_rug else 0.0) == 36
}
