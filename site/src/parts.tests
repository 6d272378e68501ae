// What the legend of Parts lists.
import test_tabs { css }
import ./drawing { Dot, Drawing }
import ./examples { Example }
import ./sketches { horse, horse_head, oval, through }
import ./steps { open_with }

with test_tabs

test "the legend lists the parts that were found" {
  tab = open_with(Example.giraffe.drawing())
  expect tab.count(css("[data-part]")) == 0
  tab.click("Parts")
  expect tab.texts(css(".legend li"))
    == ["body", "head", "neck", "snout", "2 ears", "4 legs", "tail", "flattest seat"]
}

fn legs_and_tails(drawing: Drawing) -> List<Text> {
  tab = open_with(drawing)
  tab.click("Parts")
  tab.texts(css(".legend li")).filter(label => label.contains("leg") or label.contains("tail"))
}

test "a horse's hanging tail is a tail, whichever way it faces" {
  outline = [
    (500, 500), (1200, 500), (1260, 260), (1360, 220), (1600, 380), (1560, 460), (1380, 420),
    (1280, 640), (1240, 1130), (1170, 1130), (1170, 790), (590, 790), (590, 1130), (520, 1130),
    (480, 640), (400, 900), (340, 860), (420, 560), (500, 500),
  ]
  forward = each(1, -1)
  two_legged = Drawing {
    strokes: [through(outline.map(((x, y)) => (1000 + forward * (x - 1000), y)))],
    head: Dot { x: 1000 + forward * 400, y: 340 },
  }

  expect legs_and_tails(two_legged) == ["2 legs", "tail"]
}

test "so is the tail of a horse with four legs" {
  expect legs_and_tails(Drawing { strokes: [horse], head: horse_head }) == ["4 legs", "tail"]
}

test "a caterpillar's last leg is a leg" {
  strokes = [350, 580, 810, 1040, 1270].flat_map(x => [
    oval(F64(x), 720.0, 122.0, 122.0),
    through([(x, 842), (x, 950)]),
  ])
  caterpillar = Drawing {
    strokes: strokes + [oval(1510.0, 620.0, 150.0, 150.0)],
    head: Dot { x: 1510, y: 620 },
  }

  expect legs_and_tails(caterpillar) == ["5 legs"]
}
