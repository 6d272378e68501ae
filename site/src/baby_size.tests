// The button that makes the baby Big or Tiny.
import test_tabs { BrowserTab, css, open_tab, wait }
import ./geometry { distance, point }
import ./readings {
  baby, everyone, family_on, is_inside, is_on_paper, pose_of, saved_drawing, stage,
}
import ./sketches { dog }
import ./steps { draw, draw_dog, open_with, saved_picture, settle }

with test_tabs

fn label(tab: BrowserTab) -> Text { tab.texts(css(".baby-size"))[0] }

fn press(tab: BrowserTab) { tab.click(css(".baby-size")) }

// From the eldest to the baby.
fn scales(tab: BrowserTab) -> Text {
  List
    .filled_by(
      tab.count(css(".relative")) - 1,
      i => pose_of(tab, "[data-number='{i + 1}']").scale.to_fixed(3),
    )
    .join(" ")
}

test "each press resizes the young at once and nothing else, and the third puts it all back" {
  set_time_limit(2m)
  tab = draw_dog()
  (drawing, picture) = (saved_drawing(tab), saved_picture(tab))
  grown_up = family_on(tab).grown_up
  expect grown_up.lines.size == 6
  for (words, steps) in [
    ("Usual baby", "0.640 0.520 0.400"),
    ("Big baby", "0.673 0.587 0.500"),
    ("Tiny baby", "0.607 0.453 0.300"),
  ] {
    expect label(tab) == words and scales(tab) == steps
    expect distance(pose_of(tab, baby).position, point(900.0, 480.0)) < 10.0
    expect everyone.all(who => tab.count(css("{who} .stroke")) == 6)
    expect saved_drawing(tab) == drawing and family_on(tab).grown_up == grown_up
    press(tab)
  }

  expect label(tab) == "Usual baby" and saved_picture(tab) == picture
}

test "five young or one step down to a Big baby, and are all in view" {
  set_time_limit(2m)
  (width, height) = each((320, 640), (1280, 800))
  (button, steps) = each(("More young", "0.708 0.656 0.604 0.552 0.500"), ("Fewer young", "0.500"))
  tab = open_with(dog())
  tab.resize(width, height)
  for _ in 0..2 { tab.click(button) }
  wait(2s)
  press(tab)
  wait(2s)
  expect scales(tab) == steps and is_on_paper(tab, ".stroke")
}

test "the size is no step of Undo and no new version, and it's kept for every tab and animal" {
  set_time_limit(2m)
  tab = open_with(dog())
  draw(tab, [(800, 520), (800, 760)])
  expect tab.count(css("[data-ink=brush]")) == 4
  press(tab)
  tab.click("Undo")
  expect tab.count(css("[data-ink=brush]")) == 0 and tab.is_disabled("Undo")
  expect label(tab) == "Big baby" and scales(tab) == "0.673 0.587 0.500"

  tab.reload()
  second = open_tab("/")
  second.set_frame_rate(4)
  settle()
  expect [tab, second].all(one => label(one) == "Big baby" and scales(one) == "0.673 0.587 0.500")

  tab.click("Draw my own")
  expect tab.count(css(".baby-size")) == 0
  tab.click("Animals")
  tab.click("My drawing 1")
  expect saved_drawing(tab) == dog() and label(tab) == "Big baby"

  wait(1s)
  press(tab)
  expect label(second) == "Tiny baby"
  tab.click("Draw my own")
  tab.click("Animals")
  expect tab.is_visible("My drawing 1") and not tab.is_visible("My drawing 2")
  tab.click("Cat")
  settle()
  expect scales(tab) == "0.607 0.453 0.300"
}

test "two tabs take turns with the one button, and neither loses its Undo" {
  set_time_limit(2m)
  first = open_with(dog())
  second = open_tab("/")
  second.set_frame_rate(4)
  draw(first, [(800, 520), (800, 760)])
  for (tab, words) in [(second, "Big baby"), (first, "Tiny baby"), (second, "Usual baby")] {
    press(tab)
    expect label(first) == words and label(second) == words
  }

  expect first.is_enabled("Undo")
}

test "a family walks on with a Big baby, and is saved with it at once" {
  tab = open_with(dog())
  tab.set_frame_rate(10)
  tab.click("Walk")
  wait(400ms)
  press(tab)
  place = tab.attribute(css(baby), "transform") else panic("the baby has no place")
  expect place.contains("scale(0.5)") and saved_picture(tab).contains(place)

  striding = family_on(tab)
  wait(200ms)
  expect family_on(tab) != striding and tab.attribute("Walk", "aria-pressed") == "true"
  expect scales(tab) == "0.673 0.587 0.500"
}

test "a saved size that can't be read gives way to Usual" {
  tab = open_with(dog())
  tab.store(:local, "baby_size", `"tiny"`)
  expect label(tab) == "Tiny baby"
  tab.store(:local, "baby_size", `"huge"`)
  tab.reload()
  expect label(tab) == "Usual baby"
}

test "the buttons on the grass are on the paper, apart and in one row, which no label shifts" {
  set_time_limit(2m)
  (width, height) = each((320, 640), (390, 800), (481, 800), (568, 320), (641, 800))
  tab = open_with(dog())
  tab.resize(width, height)
  paper = tab.bounding_box(stage())
  boxes = tab.bounding_boxes(css(".controls button"))
  expect boxes.size == 5
  for i, box in boxes {
    expect is_inside(box, paper) and box.y >= paper.y + paper.height - 56.0
    expect box.width >= 36.0 and boxes[..i].all(other => not other.overlaps(box))
  }

  for _ in BabySize.all {
    expect tab.bounding_boxes(css(".controls button")) == boxes
    expect not tab.overflows_horizontally(css(".baby-size"))
    press(tab)
  }
}
