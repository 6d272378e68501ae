import test_tabs { BrowserTab, css, open_blank_tab, wait }
import ./drawing { Dot, Tip }
import ./geometry { point }
import ./readings { adult, everyone, family_on, prompt, scenery_in }
import ./silhouette { Silhouette }
import ./sketches { as_scenery, ground, horse, horse_head, letter, oval, sun, through }
import ./steps { open_with, settle, tap_at, trace_over }

const level = through([(0, 0), (1000, 0)])

test "the nearest pen line is taken, if it's within the eraser's reach" {
  lines = [level, as_scenery(through([(0, 30), (1000, 30)]))]
  taken = [-23.5, -23.0, 14.0, 16.0, 53.0, 53.5].map(y => tapped_line(lines, point(500.0, y)))
  expect taken == [none, 0, 0, 1, 1, none]
}

test "of lines along the same way, the grown-up's is on top, and then the later" {
  (long, short) = (through([(0, 0), (900, 300)]), through([(630, 210), (30, 10)]))
  x = 100.0 + 7.3 * F64(each(0..20))
  on_way = point(x, x / 3.0 + 5.1)
  expect tapped_line([long, short], on_way) == 1 and tapped_line([short, long], on_way) == 1
  expect tapped_line([long, as_scenery(short)], on_way) == 0
  expect tapped_line([as_scenery(long), as_scenery(short)], on_way) == 1
}

test "markings and paint are never swapped, and don't hide a pen line" {
  mark = through([(500, 10)], tip: each(Tip.crayon, :brush, :eye))
  marks = [mark, as_scenery(mark)]
  expect swapped(Drawing { strokes: marks.list() }, point(500.0, 10.0)).strokes == marks
  expect tapped_line([level] + marks, point(500.0, 10.0)) == 0
}

test "just one of two lines that are alike is swapped, and a second swap undoes the first" {
  twice = Drawing { strokes: [sun, horse, sun], head: horse_head }
  expect swapped(twice, point(300.0, 200.0)).strokes == [sun, horse, as_scenery(sun)]
  once = Drawing { strokes: [sun, horse], head: horse_head }
  expect swapped(swapped(once, point(300.0, 200.0)), point(300.0, 200.0)) == once
}

test "a swap is refused if it would take the head away, or leave the body too thin to find" {
  far = as_scenery(through([(-10_000, 0)]))
  drawing = Drawing { strokes: [sun, horse, far], head: horse_head }
  expect swapped(drawing, point(800.0, 540.0)) fails Refusal.needed
  expect swapped(drawing, point(-10_000.0, 0.0)) fails Refusal.too_far
  expect swapped(Drawing { ..drawing, head: none }, point(800.0, 540.0)).outline() == [sun]
}

test "scenery that's swapped in beside a gap in the outline doesn't open the gap" {
  body = oval(1000.0, 600.0, 450.0, 250.0, share: 0.88)
  stripe = as_scenery(through([(1300, 414), (1300, 786)]))
  drawing = Drawing { strokes: [body], head: Dot { x: 650, y: 600 } }.adding(stripe)
  outline = swapped(drawing, point(1300.0, 600.0)).outline()
  shape = Silhouette.of(outline, drawing.head?.point()) else panic("there's no body")
  expect outline.size == 2 and shape.covers(point(1380.0, 640.0))
}

// Saves pen lines and a head in the form that the page had before there was any scenery.
fn open_earlier(lines: [Stroke]) -> BrowserTab {
  strokes = lines.map(line => {
    dots = line.dots.map(dot => "\{\"x\":{dot.x},\"y\":{dot.y}}").join(",")
    `{"ink":{"tip":"pen","color":"ink"},"dots":[` + dots + `],"is_addition":false}`
  })

  tab = open_blank_tab()
  tab.set_frame_rate(4)
  tab.store(
    :local,
    "drawing",
    `{"strokes":[` + strokes.join(",") + `],"head":{"x":1410,"y":340},"coat":"sand"}`,
  )
  tab.visit("/")
  settle()
  tab
}

fn strokes_each(tab: BrowserTab) -> List<Int> {
  everyone.map(who => tab.count(css("{who} .stroke")))
}

test "an earlier drawing opens as it did, and Swap puts it right" with test_tabs {
  set_time_limit(2m)
  alone = family_on(open_with(Drawing { strokes: [horse], head: horse_head }))
  tab = open_earlier([ground, sun, letter, horse])
  expect strokes_each(tab) == [4, 4, 4, 4] and scenery_in(tab) == []
  for label in ["Scenery", "Swap"] { tab.click(label) }
  for i, (x, y) in [(1600, 1130), (100, 200), (1800, 150)] {
    tap_at(tab, x, y)
    expect strokes_each(tab).all(count => count == 3 - i)
    settle()
  }

  expect family_on(tab) == alone
  expect scenery_in(tab) == [ground, sun, letter].map(line => line.points())

  // The horse's hoof lies on top of the ground.
  tap_at(tab, 695, 1130)
  expect prompt(tab) == "That line can't be scenery. There'd be no family without it!"
  expect family_on(tab) == alone
  tap_at(tab, 100, 200)
  expect strokes_each(tab) == [2, 2, 2, 2] and scenery_in(tab).size == 2
  expect prompt(tab) == "Tap a pen line to swap it between the grown-up and the scenery."

  for count in [1, 2, 3, 4] {
    tab.click("Undo")
    expect strokes_each(tab) == [count, count, count, count]
  }

  expect tab.is_disabled("Undo")
}

test "a refusal shows over Parts, and goes after a while or with the switch" with test_tabs {
  tab = open_with(Drawing { strokes: [horse], head: horse_head })
  for label in ["Parts", "Scenery", "Swap"] { tab.click(label) }
  tap_at(tab, 800, 540)
  expect prompt(tab).starts_with("That line") and tab.is_disabled("Undo")
  if each(false, true) { wait(3s) } else { tab.click("Scenery") }
  expect not tab.has_text(css(".notices"), "That line") and tab.count(css(".legend")) == 1
}

test "a rabbit's long foot is taken for the ground, and Swap gives it back" with test_tabs {
  set_time_limit(2m)
  tab = open_with(Drawing {})
  trace_over(tab, [
    oval(900.0, 700.0, 300.0, 240.0),
    oval(1230.0, 470.0, 150.0, 150.0),
    oval(950.0, 975.0, 170.0, 45.0),
  ])
  tap_at(tab, 1230, 470)
  settle()
  expect tab.count(css("{adult} .stroke")) == 2
  expect scenery_in(tab) is [foot] and foot.all(p => p.y > 925.0)

  for label in ["Scenery", "Swap"] { tab.click(label) }
  tap_at(tab, 1100, 996)
  expect scenery_in(tab) == [] and strokes_each(tab) == [3, 3, 3, 3]
}
