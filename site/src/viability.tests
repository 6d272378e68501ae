// Whether a thin animal gets a family, and what the page says if it doesn't.
import json
import test_tabs { css }
import ./beasts { Dial, heading, line_through, turned }
import ./geometry { point }
import ./readings { everyone, prompt }
import ./sketches { oval, sun, tapped_at, through }
import ./steps { draw, open_with, tap_at }

const fatter = "It's too thin to have a family. Make it fatter!"

fn snake(half: Int) -> List<(Int, Int)> {
  (top, bottom) = (700 - half, 700 + half)
  [(100, 700), (400, top), (1800, top), (1900, 700), (1800, bottom), (400, bottom), (100, 700)]
}

test "a long snake gets a family" with test_tabs {
  tab = open_with(Drawing {})
  draw(tab, snake(40))
  expect prompt(tab) == "All drawn? Tap its head!"
  tap_at(tab, 1800, 700)
  expect everyone.all(who => tab.count(css("{who} .stroke")) == 1)
}

test "one that's far thinner is told to be fatter" with test_tabs {
  tab = open_with(Drawing {})
  draw(tab, snake(10))
  expect prompt(tab) == fatter
  tap_at(tab, 1800, 700)
  expect prompt(tab) == fatter
}

test "so is one in two lines, and one under a sun once it's tapped" with test_tabs {
  halves = [through(snake(15)[..4]), through(snake(15)[3..])]
  expect prompt(open_with(Drawing { strokes: halves.list() })) == fatter

  tab = open_with(Drawing { strokes: [through(snake(10)), sun] })
  tap_at(tab, 1800, 700)
  expect prompt(tab) == fatter
}

test "an outline that's still open is told to join up, though it has an eye or overlaps itself"
    with test_tabs {
  more = each(oval(1000.0, 450.0, 40.0, 40.0), through([(600, 400), (800, 340), (1000, 200)]))
  tab = open_with(Drawing { strokes: [through([(200, 600), (1000, 200), (1800, 600)]), more] })
  expect prompt(tab) == "Keep going! Join up the line to give it a body."
}

fn sausage(length: F64, width: F64, degrees: F64) -> Stroke {
  rim = oval(0.0, 0.0, length / 2.0, width / 2.0).points()
  line_through(rim.map(p => point(1000.0, 600.0) + p.rotate(heading(degrees))))
}

test "any closed shape that's a 25th as wide as it's long gets a family, if it isn't tiny" (
  length: Dial,
  width: Dial,
  slope: Dial,
) {
  set_time_limit(2m)
  long = turned(length, 200.0, 3000.0)
  (wide, degrees) = (max(long / turned(width, 25.0, 10.0), 40.0), turned(slope, -90.0, 90.0))
  tap = point(1000.0, 600.0) + heading(degrees) * (0.4 * long)
  expect has_family(tapped_at([sausage(long, wide, degrees)], tap))
}

test "however thin or small a closed shape is, it either gets a family or is told to be fatter"
    with test_tabs {
  set_time_limit(2m)
  tab = open_with(Drawing {})
  for (length, degrees) in [(60.0, 0.0), (700.0, 90.0), (1800.0, 0.0), (1800.0, 20.0)] {
    for width in [4.0, 12.0, 24.0, 40.0, 56.0, 80.0] {
      drawing = Drawing { strokes: [sausage(length, width, degrees)] }
      tab.store(:local, "drawing", json.encode(drawing))
      if prompt(tab) == fatter { continue }
      expect prompt(tab) == "All drawn? Tap its head!"
      expect has_family(tapped_at(drawing.strokes, point(1000.0, 600.0)))
    }
  }
}
