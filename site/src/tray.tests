// The tools and the colors on offer.
import test_tabs { css }
import ./drawing { Drawing }
import ./readings { baby }
import ./steps { draw, open_beast, open_with, tap_at }

with test_tabs

test "each tool keeps its own color, and a color puts down the eraser" {
  tab = open_beast()
  tab.click("Green")
  tab.click("Crayon")
  expect tab.attribute("Black", "aria-pressed") == "true"
  tab.click("Eraser")
  expect tab.count(css(".colors [aria-pressed=true]")) == 0
  tab.click("Pink")
  expect tab.texts(css(".tools [aria-pressed=true]")) == ["Brush"]
}

test "an animal that's drawn in color still gets a family" {
  tab = open_with(Drawing {})
  expect tab.texts(css(".tools button")) == ["Pen", "Eraser"]
  tab.click("Red")
  draw(tab, [(400, 400), (1500, 400), (1500, 900), (400, 900), (400, 400)])
  tap_at(tab, 1400, 600)
  expect tab.attribute(css("{baby} .stroke"), "stroke") == Color.red.hex
}
