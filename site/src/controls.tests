// The paper, the prompt and the buttons, on a phone.
import json
import test_tabs { BoundingBox, BrowserTab, css, open_blank_tab }
import ./baby_size { BabySize }
import ./drawing { Color }
import ./examples { Example }
import ./steps { settle, stage }

with test_tabs

fn is_inside(box: BoundingBox, outer: BoundingBox) -> Bool {
  outer.x <= box.x
    and box.x + box.width <= outer.x + outer.width
    and outer.y <= box.y
    and box.y + box.height <= outer.y + outer.height
}

// A first visit, or one with the tallest family that the examples have.
fn open_phone(width: Int, height: Int, is_crowded: Bool) -> BrowserTab {
  tab = open_blank_tab()
  tab.set_frame_rate(4)
  tab.set_reduced_motion(true)
  tab.resize(width, height)
  if is_crowded {
    tab.store(:local, "drawing", json.encode(Example.giraffe.drawing()))
    tab.store(:local, "young", "5")
    tab.store(:local, "baby_size", json.encode(BabySize.big))
  }

  tab.visit("/")
  settle()
  tab
}

fn expect_nobody_hidden(tab: BrowserTab) {
  paper = tab.bounding_box(stage())
  covers = tab.bounding_boxes(css("button, .prompt, .legend, .stepper span"))
  for box in tab.bounding_boxes(css(".relative .coat")) {
    expect is_inside(box, paper) and not covers.any(cover => cover.overlaps(box))
  }

  for i, cover in covers { expect not covers[..i].any(other => other.overlaps(cover)) }
}

fn expect_room_for_all(tab: BrowserTab, width: Int, height: Int) {
  screen = BoundingBox { x: 0.0, y: 0.0, width: F64(width), height: F64(height) }
  expect tab.bounding_box(stage()).height >= screen.height / 2.0
  expect tab.bounding_boxes(css("button"))
    .all(box => is_inside(box, screen) and min(box.width, box.height) >= 30.0)
  for label in tab.texts(css(".tray button, .controls > button")).filter(text => text != "") {
    expect not tab.overflows_horizontally(label)
  }

  expect_nobody_hidden(tab)
}

test "on a small phone that's held sideways, the family is in plain view and all is in reach" {
  set_time_limit(2m)
  (width, height) = each((568, 320), (640, 280), (640, 360), (667, 320))
  tab = open_phone(width, height, each(false, true))
  expect_room_for_all(tab, width, height)
  for label in Color.all.map(color => color.label) + tab.texts(css(".tools button")) {
    tab.click(label)
    expect tab.attribute(label, "aria-pressed") == "true"
  }
}
