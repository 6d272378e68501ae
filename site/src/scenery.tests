// These draw and rub with the Scenery switch on.
import test_tabs { BrowserTab, css, open_tab, wait }
import ./drawing { Color, Drawing, Stroke, on_animal }
import ./examples { Example }
import ./geometry { point }
import ./readings {
  family_on, is_pressed, is_scenery_in_view, placed, prompt, saved_drawing, scenery_in, view_of,
}
import ./sketches { as_scenery, horse, horse_head, sun, through }
import ./steps { drag_through, draw, open_beast, open_with, settle, tap_at }

with test_tabs

fn are_animals_faded(tab: BrowserTab) -> Bool {
  tab.attribute(css("#stage .animals"), "opacity") is not none
}

test "the switch has its own tools and prompt, before and after the head tap, and fades the animals" {
  tab = open_with(Drawing { strokes: [horse], head: each(none, some(horse_head)) })
  usual =
    (tab.texts(css(".tools button")), tab.texts(css(".tools [aria-pressed=true]")), prompt(tab))
  expect not are_animals_faded(tab)
  tab.click("Scenery")
  expect tab.texts(css(".tools button")) == ["Pen", "Brush", "Eraser", "Swap"]
  expect prompt(tab) == "This is scenery. Add a sun, a pond or your name!"
    and are_animals_faded(tab)
  tab.click("Eraser")
  tab.click("Scenery")
  expect (
    tab.texts(css(".tools button")),
    tab.texts(css(".tools [aria-pressed=true]")),
    prompt(tab),
  ) == usual
  expect not are_animals_faded(tab)
}

test "the prompt says that this is scenery even while Parts is on" {
  tab = open_beast()
  for label in ["Parts", "Scenery"] { tab.click(label) }
  expect prompt(tab) == "This is scenery. Add a sun, a pond or your name!"
  expect tab.has_text(css(".legend"), "2 legs")
}

test "a tap on the head is only a dot of scenery, and a mark in the sky isn't a stray" {
  head = each(none, some(horse_head))
  tab = open_with(Drawing { strokes: [horse], head })
  for label in ["Scenery", each("Pen", "Brush")] { tab.click(label) }
  tap_at(tab, 1410, 340)
  tap_at(tab, 300, 200)
  expect scenery_in(tab).map(line => line.size) == [1, 1]
  expect saved_drawing(tab).head == head and on_animal(saved_drawing(tab).strokes) == [horse]
}

// The pond goes through the grown-up's legs, and starts on a youngster.
fn paint_pond_and_line(tab: BrowserTab) {
  for label in ["Scenery", "Brush", "Blue"] { tab.click(label) }
  youngster = placed(tab, "[data-number='1']", point(1100.0, 700.0))
  draw(tab, [
    (youngster.x.to_int_clamped(), youngster.y.to_int_clamped()),
    (1700, 1000),
    (600, 1000),
  ])
  tab.click("Pen")
  draw(tab, [(300, 300), (view_of(tab).left.ceil().to_int_clamped(), 300)])
}

test "a pond and a line to the edge mark nobody, move nothing, and are in view on any screen" {
  set_time_limit(2m)
  elephant = Example.elephant.drawing()
  tab = open_with(elephant)
  before = (family_on(tab), view_of(tab))
  paint_pond_and_line(tab)
  for pause in [250ms, 2s] {
    wait(pause)
    expect (family_on(tab), view_of(tab)) == before
  }

  expect on_animal(saved_drawing(tab).strokes) == elephant.strokes
  expect tab.count(css(".stroke")) == 4 * elephant.strokes.size + 2
  expect tab.attribute(css(".scenery [data-ink=brush]"), "stroke") == Color.blue.hex
  expect scenery_in(tab)[1].last() is some(end) and end.x < view_of(tab).left + 10.0

  for (label, times) in [("Fewer young", 2), ("More young", 4)] {
    for _ in 0..times { tab.click(label) }
    for (width, height) in [(360, 640), (1800, 700)] {
      tab.resize(width, height)
      wait(1500ms)
      expect is_scenery_in_view(tab)
    }
  }
}

test "scenery that's drawn off every edge doesn't move the view, even one that's been widened" {
  set_time_limit(2m)
  far = each(List<Stroke>(), [as_scenery(through([(-4000, 0)]))])
  tab = open_with(Drawing { strokes: far + [horse], head: each(none, some(horse_head)) })
  view = view_of(tab)
  for label in ["Scenery", "Brush"] { tab.click(label) }
  (left, right) = (view.left.to_int_clamped() - 10, view.right.to_int_clamped() + 10)
  (top, bottom) = (view.top.to_int_clamped() - 10, view.bottom.to_int_clamped() + 10)
  draw(tab, [(900, 700), (left, top), (right, top), (right, bottom), (left, bottom)])
  wait(2s)
  expect scenery_in(tab).size == far.size + 1 and view_of(tab) == view and is_scenery_in_view(tab)
}

test "the saved picture has the scenery once, behind animals that aren't faded" {
  set_time_limit(2m)
  tab = open_with(Example.elephant.drawing())
  paint_pond_and_line(tab)
  paths = ["brush", "pen"].map(tip => tab.attribute(css(".scenery [data-ink={tip}]"), "d") else "")

  // A line that's still under way is left out.
  drag_through(tab, [(300, 500), (200, 500)])
  expect scenery_in(tab).size == 3
  tab.press_in("Save picture", "enter")
  (behind, some(animals)) =
    tab.downloads()[0].text().cut_text(`<g class="animals">`) else panic("the animals are faded")
  expect behind.split_text("data-ink").list().size == 2 + 1
  expect paths.all(path => behind.contains(path) and not animals.contains(path))
  expect are_animals_faded(tab)
}

test "where the pond crosses a leg, the eraser takes what's on its own side of the switch" {
  set_time_limit(2m)
  elephant = Example.elephant.drawing()
  tab = open_with(elephant)
  paint_pond_and_line(tab)
  drawn = saved_drawing(tab)
  tab.click("Eraser")
  draw(tab, [(660, 1000), (720, 1000)])
  expect saved_drawing(tab)
    == Drawing { ..elephant, strokes: elephant.strokes + drawn.strokes.last_items(1).list() }

  for label in ["Undo", "Scenery", "Eraser"] { tab.click(label) }
  draw(tab, [(660, 1000), (720, 1000)])
  expect saved_drawing(tab).strokes == drawn.strokes[1..]
}

test "one rub takes both the paint and the pen lines of the scenery" {
  paint = through([(100, 200), (300, 200)], tip: :brush)
  tab = open_with(Drawing { strokes: [as_scenery(sun), as_scenery(paint)] })
  for label in ["Scenery", "Eraser"] { tab.click(label) }
  drag_through(tab, [(100, 200)])
  expect scenery_in(tab) == []
  tab.pointer_up()
  expect saved_drawing(tab) == Drawing {}
}

test "scenery is undone, redone and shown in another tab, whose switch is its own" {
  tab = open_with(Drawing {})
  other = open_tab("/")
  tab.click("Scenery")
  draw(tab, [(300, 300), (900, 300)])
  expect scenery_in(other).size == 1 and not is_pressed(other, "Scenery")
  tab.click("Undo")
  expect scenery_in(tab) == [] and is_pressed(tab, "Scenery")
  tab.click("Redo")
  tab.reload()
  expect scenery_in(tab).size == 1 and not is_pressed(tab, "Scenery")
}

test "a line that's under way is dropped when the switch is pressed" {
  tab = open_with(Drawing {})
  drag_through(tab, [(300, 300), (900, 300)])
  tab.press_in("Scenery", "enter")
  tab.pointer_up()
  expect tab.count(css(".stroke")) == 0
  tab.click("Draw my own")
  expect not is_pressed(tab, "Scenery")
}

test "a cat with one line of scenery is kept as the child's own, and the ready-made Cat has none" {
  set_time_limit(2m)
  tab = open_with(Example.cat.drawing())
  tab.click("Scenery")
  draw(tab, [(300, 1150), (1600, 1150)])
  (family, line) = (family_on(tab), scenery_in(tab))
  tab.click("Draw my own")
  expect tab.count(css(".stroke")) == 0 and not is_pressed(tab, "Scenery")

  tab.reload()
  for label in ["Scenery", "Animals"] { tab.click(label) }
  expect line.size == 1 and scenery_in(tab, ".kept") == line
  tab.click("My drawing 1")
  settle()
  expect (family_on(tab), scenery_in(tab)) == (family, line) and not is_pressed(tab, "Scenery")
  for label in ["Animals", "Cat"] { tab.click(label) }
  expect scenery_in(tab) == []
}
