import test_tabs { css }
import ../page_helpers { go_to, open_with }
import ../rules/helpers { rug_with, sampler }

with test_tabs

// A diamond and the hem remain. The diamond has 12 charcoal, 8 madder, 5 saffron and 80 ivory
// knots, and the hem has 15 each of the first three.
test "each wool is totaled, and follows the yarn's settings" {
  tab = open_with(rug_with(sampler().rows()[..35]))
  go_to(tab, "Wool")
  expect tab.texts(css("tbody tr"))
    == ["Ivory 80 8 m 13 g", "Charcoal 27 3 m 5 g", "Madder 23 3 m 5 g", "Saffron 20 2 m 4 g"]
  expect tab.texts(css(".total"))
    == ["The last 10 rows will take 27 g of wool. That's 16 m of yarn, for 150 knots."]

  tab.type("Yarn in a knot (mm)", "500")
  tab.type("Weight of 100 m (g)", "200")
  tab.type("Spare (%)", "100")
  tab.press("enter")
  expect tab.texts(css("tbody tr"))[0] == "Ivory 80 80 m 160 g"
}

test "a setting that's out of range changes nothing" {
  tab = open_with(rug_with(sampler().rows()[..35]))
  go_to(tab, "Wool")
  tab.type("Spare (%)", each("101", "-1", "", "lots"))
  tab.focus("Weight of 100 m (g)")
  expect tab.value("Spare (%)") == "10"
  expect tab.texts(css("tbody tr"))[0] == "Ivory 80 8 m 13 g"
}

test "a finished rug needs no wool" {
  tab = open_with(rug_with(sampler().rows()))
  go_to(tab, "Wool")
  expect tab.is_visible("No more wool is needed.")
}
