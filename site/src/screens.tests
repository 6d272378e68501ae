// How the paper, the family, the prompt and the buttons fit on small screens.
import json
import test_tabs { BoundingBox, BrowserTab, css, open_blank_tab, wait }
import ./baby_size { BabySize }
import ./beasts { line_through }
import ./drawing { Color, Dot, Drawing }
import ./examples { Example }
import ./geometry { point }
import ./readings { adult, is_inside, is_on_paper, prompt, stage, view_of, young_scales }
import ./sketches { dog, oval }
import ./steps { open_beast, open_with, press_baby_size, settle, tap_at }

with test_tabs

// A first visit, or one with the tallest family that the examples have.
fn open_phone(width: Int, height: Int, is_crowded: Bool) -> BrowserTab {
  tab = open_blank_tab()
  tab.set_frame_rate(4)
  tab.set_reduced_motion(true)
  tab.resize(width, height)
  if is_crowded {
    tab.store(:local, "drawing", json.encode(Example.giraffe.drawing()))
    tab.store(:local, "young", "5")
    tab.store(:local, "baby_size", json.encode(BabySize.big))
  }

  tab.visit("/")
  settle()
  tab
}

fn expect_nobody_hidden(tab: BrowserTab) {
  expect is_on_paper(tab, ".relative .coat")
  covers = tab.bounding_boxes(css("button, .prompt, .legend, .stepper span"))
  for box in tab.bounding_boxes(css(".relative .coat")) {
    expect not covers.any(cover => cover.overlaps(box))
  }

  // It wouldn't do to keep clear by shrinking them to nothing.
  expect tab.bounding_box(css("{adult} .coat")).height >= 15.0
  for i, cover in covers { expect not covers[..i].any(other => other.overlaps(cover)) }
}

fn expect_room_for_all(tab: BrowserTab, width: Int, height: Int) {
  screen = BoundingBox { x: 0.0, y: 0.0, width: F64(width), height: F64(height) }
  if width > height {
    expect tab.bounding_box(stage()).height >= screen.height / 2.0
  }

  expect tab.bounding_boxes(css("button"))
    .all(box => is_inside(box, screen) and min(box.width, box.height) >= 30.0)
  for label in tab.texts(css(".tray button, .controls > button")).filter(text => text != "") {
    expect not tab.overflows_horizontally(label)
  }

  expect_nobody_hidden(tab)
}

test "on a small phone that's held sideways, the family is in plain view and all is in reach" {
  set_time_limit(2m)
  (width, height) = each((568, 320), (640, 280), (640, 360), (667, 320))
  tab = open_phone(width, height, each(false, true))
  expect_room_for_all(tab, width, height)
  for label in Color.all.map(color => color.label) + tab.texts(css(".tools button")) {
    tab.click(label)
    expect tab.attribute(label, "aria-pressed") == "true"
  }
}

// What a browser leaves of a phone's screen.
const upright: List<(Int, Int)> = [(320, 454), (320, 568), (360, 560), (390, 664), (430, 932)]
const sideways: List<(Int, Int)> = [(480, 270), (568, 270), (653, 280), (750, 340), (932, 430)]

test "on any phone, held either way, nothing that the page says or offers hides anyone" {
  set_time_limit(3m)
  tab = open_phone(400, 400, each(false, true))
  for (width, height) in each(upright, sideways) {
    tab.resize(width, height)
    wait(1s)
    expect_room_for_all(tab, width, height)

    // The longest prompt comes after a tap on the sky, and mustn't move the view.
    view = view_of(tab)
    tap_at(tab, view.left.to_int_clamped() + 60, view.center().y.to_int_clamped())
    wait(1s)
    expect prompt(tab).starts_with("The young ones copy") and view_of(tab) == view
    expect_nobody_hidden(tab)

    // The most is said with the legend under Swap's prompt.
    for label in ["Parts", "Scenery", "Swap"] { tab.click(label) }
    wait(1s)
    expect_room_for_all(tab, width, height)
    for label in ["Parts", "Scenery"] { tab.click(label) }
  }
}

test "the page fits a small screen, and the paper keeps its size when the tools arrive" {
  set_time_limit(2m)
  (width, height) = each((360, 640), (820, 1100), (844, 390), (1180, 820))
  tab = open_beast()
  tab.resize(width, height)
  expect not tab.overflows_horizontally(css("html"))
    and not tab.overflows_horizontally(css(".controls"))
  expect tab.bounding_boxes(css("button"))
    .all(box => box.x + box.width <= F64(width) and box.y + box.height <= F64(height))

  paper = tab.bounding_box(stage())
  for label in ["Scenery", "Draw my own", "Scenery"] {
    tab.click(label)
    expect tab.bounding_box(stage()) == paper
  }
}

test "the buttons on the grass are on the paper, apart and in one row, which no label shifts" {
  set_time_limit(2m)
  (width, height) = each((320, 640), (390, 800), (481, 800), (568, 320), (641, 800))
  tab = open_with(dog())
  tab.resize(width, height)
  paper = tab.bounding_box(stage())
  boxes = tab.bounding_boxes(css(".controls button"))
  expect boxes.size == 5
  for i, box in boxes {
    expect is_inside(box, paper) and box.y >= paper.y + paper.height - 56.0
    expect box.width >= 36.0 and boxes[..i].all(other => not other.overlaps(box))
  }

  for _ in BabySize.all {
    expect tab.bounding_boxes(css(".controls button")) == boxes
    expect not tab.overflows_horizontally(css(".baby-size"))
    press_baby_size(tab)
  }
}

test "five young or one step down to a Big baby, and are all in view" {
  set_time_limit(2m)
  (width, height) = each((320, 640), (1280, 800))
  (button, steps) = each(("More young", "0.708 0.656 0.604 0.552 0.500"), ("Fewer young", "0.500"))
  tab = open_with(dog())
  tab.resize(width, height)
  for _ in 0..2 { tab.click(button) }
  wait(2s)
  press_baby_size(tab)
  wait(2s)
  expect young_scales(tab) == steps and is_on_paper(tab, ".stroke")
}

test "whichever way a mark sticks out, everyone's is in the picture, on a screen of any shape" {
  set_time_limit(2m)
  angle = (F64(each(0..8)) * 45.0).to_radians()
  middle = point(1000.0, 600.0)
  mark = line_through([middle, middle + point(angle.cos(), angle.sin()) * 1300.0], :crayon)
  tab = open_with(Drawing {
    strokes: [oval(1000.0, 600.0, 500.0, 300.0), mark],
    head: Dot { x: 1400, y: 600 },
  })

  for (width, height) in [(1280, 800), (390, 800), (844, 390)] {
    tab.resize(width, height)
    wait(1s)
    expect is_on_paper(tab, ".stroke")
  }
}
