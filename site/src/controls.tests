// The paper, the prompt and the buttons, on a phone.
import json
import test_tabs { BoundingBox, BrowserTab, css, open_blank_tab, wait }
import ./baby_size { BabySize }
import ./drawing { Color }
import ./examples { Example }
import ./readings { adult, is_inside, is_on_paper, prompt, stage, view_of }
import ./steps { settle, tap_at }

with test_tabs

// A first visit, or one with the tallest family that the examples have.
fn open_phone(width: Int, height: Int, is_crowded: Bool) -> BrowserTab {
  tab = open_blank_tab()
  tab.set_frame_rate(4)
  tab.set_reduced_motion(true)
  tab.resize(width, height)
  if is_crowded {
    tab.store(:local, "drawing", json.encode(Example.giraffe.drawing()))
    tab.store(:local, "young", "5")
    tab.store(:local, "baby_size", json.encode(BabySize.big))
  }

  tab.visit("/")
  settle()
  tab
}

fn expect_nobody_hidden(tab: BrowserTab) {
  expect is_on_paper(tab, ".relative .coat")
  covers = tab.bounding_boxes(css("button, .prompt, .legend, .stepper span"))
  for box in tab.bounding_boxes(css(".relative .coat")) {
    expect not covers.any(cover => cover.overlaps(box))
  }

  // It wouldn't do to keep clear by shrinking them to nothing.
  expect tab.bounding_box(css("{adult} .coat")).height >= 15.0
  for i, cover in covers { expect not covers[..i].any(other => other.overlaps(cover)) }
}

fn expect_room_for_all(tab: BrowserTab, width: Int, height: Int) {
  screen = BoundingBox { x: 0.0, y: 0.0, width: F64(width), height: F64(height) }
  if width > height {
    expect tab.bounding_box(stage()).height >= screen.height / 2.0
  }

  expect tab.bounding_boxes(css("button"))
    .all(box => is_inside(box, screen) and min(box.width, box.height) >= 30.0)
  for label in tab.texts(css(".tray button, .controls > button")).filter(text => text != "") {
    expect not tab.overflows_horizontally(label)
  }

  expect_nobody_hidden(tab)
}

test "on a small phone that's held sideways, the family is in plain view and all is in reach" {
  set_time_limit(2m)
  (width, height) = each((568, 320), (640, 280), (640, 360), (667, 320))
  tab = open_phone(width, height, each(false, true))
  expect_room_for_all(tab, width, height)
  for label in Color.all.map(color => color.label) + tab.texts(css(".tools button")) {
    tab.click(label)
    expect tab.attribute(label, "aria-pressed") == "true"
  }
}

// What a browser leaves of a phone's screen.
const upright: List<(Int, Int)> = [(320, 454), (320, 568), (360, 560), (390, 664), (430, 932)]
const sideways: List<(Int, Int)> = [(480, 270), (568, 270), (653, 280), (750, 340), (932, 430)]

test "on any phone, held either way, nothing that the page says or offers hides anyone" {
  set_time_limit(3m)
  tab = open_phone(400, 400, each(false, true))
  for (width, height) in each(upright, sideways) {
    tab.resize(width, height)
    wait(1s)
    expect_room_for_all(tab, width, height)

    // The longest prompt comes after a tap on the sky, and mustn't move the view.
    view = view_of(tab)
    tap_at(tab, view.left.to_int_clamped() + 60, view.center().y.to_int_clamped())
    wait(1s)
    expect prompt(tab).starts_with("The young ones copy") and view_of(tab) == view
    expect_nobody_hidden(tab)

    // The most is said with the legend under Swap's prompt.
    for label in ["Parts", "Scenery", "Swap"] { tab.click(label) }
    wait(1s)
    expect_room_for_all(tab, width, height)
    for label in ["Parts", "Scenery"] { tab.click(label) }
  }
}
