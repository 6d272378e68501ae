// These open drawings that have scenery already, and read back what's shown and kept.
import test_tabs { css, wait }
import ./drawing { Drawing }
import ./readings { family_on, is_scenery_in_view, prompt, saved_drawing, scenery_in }
import ./sketches { as_scenery, ground, horse, horse_head, letter, sun, through }
import ./steps { open_with }

with test_tabs

const pond = through([(-2500, 1000), (900, 1000)], tip: :brush)

const alone = Drawing { strokes: [horse], head: horse_head }

const in_meadow = Drawing {
  ..alone,
  strokes: [as_scenery(ground), as_scenery(sun), horse, as_scenery(pond), as_scenery(letter)],
}

// Paint is under the pen's lines.
const shown = [pond, ground, sun, letter].map(stroke => stroke.points())

test "scenery is shown once, between the meadow and the animals, and changes nobody" {
  set_time_limit(2m)
  tab = open_with(alone)
  tab.click("Parts")
  expected = (family_on(tab), tab.texts(css(".legend li")), tab.attribute(css(".seat"), "d"))

  other = open_with(in_meadow)
  other.click("Parts")
  expect (family_on(other), other.texts(css(".legend li")), other.attribute(css(".seat"), "d"))
    == expected
  expect scenery_in(other) == shown and other.count(css(".stroke")) == 4 + 4
  expect other.count(css("#stage > .meadow + .scenery + .animals:last-child")) == 1
  expect other.count(css("#stage > .meadow:first-child")) == 1
}

test "scenery stays where it was drawn, and in view, on a walk and with any number of young" {
  set_time_limit(2m)
  tab = open_with(in_meadow)
  for label in ["Walk", "More young", "Fewer young", "Fewer young"] {
    tab.click(label)
    wait(1500ms)
    expect scenery_in(tab) == shown and is_scenery_in_view(tab)
  }
}

test "a sheet with only scenery shows all of it, gives it no coat, and is kept" {
  set_time_limit(2m)
  only = Drawing { strokes: [as_scenery(sun), as_scenery(pond)] }
  tab = open_with(only)
  expect is_scenery_in_view(tab) and tab.count(css(".coat")) == 0
  expect prompt(tab) == "Draw a big grown-up animal, from the side."
  for label in ["Draw my own", "Animals", "My drawing 1"] { tab.click(label) }
  expect saved_drawing(tab) == only
}

test "versions that differ only in scenery are both kept, and their small pictures show which" {
  set_time_limit(2m)
  open_with(alone).click("Draw my own")
  wait(1s)
  tab = open_with(in_meadow)
  for label in ["Draw my own", "Animals"] { tab.click(label) }
  expect scenery_in(tab, ".kept:nth-of-type(1)") == shown
  expect scenery_in(tab, ".kept:nth-of-type(2)") == []
  expect tab.count(css(".kept .stroke")) == 5 + 1

  tab.click("Delete My drawing 2")
  expect scenery_in(tab, ".question") == shown
  expect tab.attribute(css(".question svg"), "viewBox") == "-2540 60 4450 1110"
}
