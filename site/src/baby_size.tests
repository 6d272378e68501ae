// The button that makes the baby Big or Tiny.
import test_tabs { BrowserTab, css, open_tab, wait }
import ./geometry { distance, point }
import ./readings { baby, everyone, family_on, pose_of, saved_drawing, young_scales }
import ./sketches { dog }
import ./steps { draw, draw_dog, open_with, press_baby_size, saved_picture, settle }

with test_tabs

fn label(tab: BrowserTab) -> Text { tab.texts(css(".baby-size"))[0] }

test "each press resizes the young at once and nothing else, and the third puts it all back" {
  set_time_limit(2m)
  tab = draw_dog()
  (drawing, picture) = (saved_drawing(tab), saved_picture(tab))
  grown_up = family_on(tab).grown_up
  expect grown_up.lines.size == 6
  for (words, steps) in [
    ("Usual baby", "0.640 0.520 0.400"),
    ("Big baby", "0.673 0.587 0.500"),
    ("Tiny baby", "0.607 0.453 0.300"),
  ] {
    expect label(tab) == words and young_scales(tab) == steps
    expect distance(pose_of(tab, baby).position, point(900.0, 480.0)) < 10.0
    expect everyone.all(who => tab.count(css("{who} .stroke")) == 6)
    expect saved_drawing(tab) == drawing and family_on(tab).grown_up == grown_up
    press_baby_size(tab)
  }

  expect label(tab) == "Usual baby" and saved_picture(tab) == picture
}

test "the size is no step of Undo and no new version, and it's kept for every tab and animal" {
  set_time_limit(2m)
  tab = open_with(dog())
  draw(tab, [(800, 520), (800, 760)])
  expect tab.count(css("[data-ink=brush]")) == 4
  press_baby_size(tab)
  tab.click("Undo")
  expect tab.count(css("[data-ink=brush]")) == 0 and tab.is_disabled("Undo")
  expect label(tab) == "Big baby" and young_scales(tab) == "0.673 0.587 0.500"

  tab.reload()
  second = open_tab("/")
  second.set_frame_rate(4)
  settle()
  expect [tab, second].all(
    one => label(one) == "Big baby" and young_scales(one) == "0.673 0.587 0.500"
  )

  tab.click("Draw my own")
  expect tab.count(css(".baby-size")) == 0
  tab.click("Animals")
  tab.click("My drawing 1")
  expect saved_drawing(tab) == dog() and label(tab) == "Big baby"

  wait(1s)
  press_baby_size(tab)
  expect label(second) == "Tiny baby"
  tab.click("Draw my own")
  tab.click("Animals")
  expect tab.is_visible("My drawing 1") and not tab.is_visible("My drawing 2")
  tab.click("Cat")
  settle()
  expect young_scales(tab) == "0.607 0.453 0.300"
}

test "two tabs take turns with the one button, and neither loses its Undo" {
  set_time_limit(2m)
  first = open_with(dog())
  second = open_tab("/")
  second.set_frame_rate(4)
  draw(first, [(800, 520), (800, 760)])
  for (tab, words) in [(second, "Big baby"), (first, "Tiny baby"), (second, "Usual baby")] {
    press_baby_size(tab)
    expect label(first) == words and label(second) == words
  }

  expect first.is_enabled("Undo")
}

test "a family walks on with a Big baby, and is saved with it at once" {
  tab = open_with(dog())
  tab.set_frame_rate(10)
  tab.click("Walk")
  wait(400ms)
  press_baby_size(tab)
  place = tab.attribute(css(baby), "transform") else panic("the baby has no place")
  expect place.contains("scale(0.5)") and saved_picture(tab).contains(place)

  striding = family_on(tab)
  wait(200ms)
  expect family_on(tab) != striding and tab.attribute("Walk", "aria-pressed") == "true"
  expect young_scales(tab) == "0.673 0.587 0.500"
}

test "a saved size that can't be read gives way to Usual" {
  tab = open_with(dog())
  tab.store(:local, "baby_size", `"tiny"`)
  expect label(tab) == "Tiny baby"
  tab.store(:local, "baby_size", `"huge"`)
  tab.reload()
  expect label(tab) == "Usual baby"
}
