// These read each relative's strokes back from the page, mostly after a change that moves the
// parts.
import test_tabs { BrowserTab, css, wait }
import ./anatomy { Kind }
import ./drawing { Color, Drawing, Ink, Stroke, Tip }
import ./examples { Example }
import ./geometry { Point, Rect, distance, point }
import ./meetings { Marked, slipped_marks, widest_parting }
import ./readings {
  adult, everyone, family_on, kinds_shown, path_borders, path_points, saved_drawing,
}
import ./reshape { lattice_over }
import ./sketches { encloses, through }
import ./steps { draw, open_with, settle, tap_at }

with test_tabs

// The anteater, with one crayon line from its snout to its tail and one across its legs.
fn open_striped() -> BrowserTab {
  anteater = Example.anteater.drawing()
  stripes = [
    through([(1880, 730), (1560, 580), (1000, 600), (150, 650)], tip: :crayon),
    through([(600, 960), (1500, 940), (1000, 300)], tip: :crayon),
  ]
  tab = open_with(Drawing { ..anteater, strokes: anteater.outline() + stripes.list() })
  tab.click("Parts")
  tab
}

type Change = add_leg | add_long_tail | move_head | rub_out_leg | undo_long_tail

fn make(tab: BrowserTab, change: Change) {
  tab.click(if change == :move_head { "Head" } else { "Pen" })
  match change {
    :add_leg | :rub_out_leg => draw(tab, [(1050, 780), (1060, 1250)])
    :add_long_tail | :undo_long_tail => draw(tab, [(200, 600), (-200, 400)])
    :move_head => tap_at(tab, 300, 620)
  }

  settle()
  if change == :undo_long_tail { tab.click("Undo") }
  if change == :rub_out_leg {
    tab.click("Eraser")
    tap_at(tab, 1058, 1180)
  }

  settle()
}

fn lines_of(tab: BrowserTab, who: Str) -> List<List<Point>> {
  List.filled_by(
    tab.count(css("{who} .stroke")),
    i => path_points(tab, "{who} .stroke:nth-of-type({i + 1})"),
  )
}

fn marked(tab: BrowserTab, who: Str, kind: Kind) -> Marked {
  Marked {
    borders: path_borders(tab, "{who} [data-part={kind.name}]"),
    marks: lines_of(tab, who)[1..3].flatten(),
  }
}

test "after a change to the parts, everyone has the strokes that were drawn, on the same parts" {
  set_time_limit(2m)
  tab = open_striped()
  make(tab, each(Change.all))
  drawing = saved_drawing(tab)
  outline = drawing.outline().flat_map(stroke => stroke.points())
  spacing = lattice_over(Rect.around(outline) else panic("it has an outline")).spacing

  on_adult = lines_of(tab, adult)
  expect on_adult.size == drawing.strokes.size
  for i, stroke in drawing.strokes {
    expect stroke.points().all(dot => on_adult[i].any(p => distance(p, dot) < 0.3))
  }

  for who in everyone[1..] {
    expect widest_parting(on_adult, lines_of(tab, who), spacing) is some(cells)
      and cells < 1.0 / 16.0
    for kind in kinds_shown(tab) {
      expect slipped_marks(marked(tab, adult, kind), marked(tab, who, kind), spacing) == []
    }
  }
}

test "nothing that was worked out for the old parts is left over" {
  set_time_limit(2m)
  tab = open_striped()
  before = family_on(tab)
  change = each(Change.all)
  make(tab, change)
  after = family_on(tab)
  expect after.grown_up.parts.has(:head)
    and after.grown_up.parts.has(:leg)
    and after.seat is not none
  if change is :rub_out_leg | :undo_long_tail {
    expect after == before
  } else {
    expect after.young[2].coat != before.young[2].coat
  }

  tab.reload()
  settle()
  tab.click("Parts")
  expect family_on(tab) == after
}

test "a mark on the old tail is on everyone's head, once the head has been moved there" {
  set_time_limit(2m)
  tab = open_striped()
  make(tab, :move_head)
  tab.click("Crayon")
  draw(tab, [(300, 620), (330, 640)])
  for who in everyone {
    head = path_borders(tab, "{who} [data-part=head]")
    expect lines_of(tab, who)[3].all(p => encloses(head, p))
  }
}

test "a leg that was added after a walk swings in the next, and stays joined on" {
  set_time_limit(2m)
  tab = open_striped()
  tab.click("Walk")
  wait(300ms)
  make(tab, :add_leg)
  standing = everyone.map(who => lines_of(tab, who))
  tab.set_frame_rate(20)
  tab.click("Walk")
  wait(300ms)
  for i, who in everyone {
    walking = lines_of(tab, who)
    expect walking[3] != standing[i][3]
    expect widest_parting(standing[0], walking, 42.0) is some(cells) and cells < 1.0 / 16.0
  }
}

test "everyone shows every one of hundreds of marks, of each kind" {
  set_time_limit(2m)
  marks = List.filled_by(300, i => Stroke {
    ..through([(700 + i * 2, 500 + i * 7 % 250)]),
    ink: Ink { tip: [Tip.brush, :crayon, :eye][i % 3], color: Color.all[i / 3 % 10] },
  })

  anteater = Example.anteater.drawing()
  tab = open_with(Drawing { ..anteater, strokes: anteater.outline() + marks })
  for who in everyone {
    expect tab.count(css("{who} .stroke")) == 301
    for tip in [Tip.brush, :crayon, :eye] {
      expect tab.count(css("{who} [data-ink={tip.name}][stroke='{Color.red.hex}']")) == 10
    }
  }
}

test "the white of an eye is round its pupil on everyone" {
  tab = open_with(Example.anteater.drawing())
  for who in everyone {
    [x, y] = ["cx", "cy"].filter_map(
      name => (try tab.attribute(css("{who} circle[stroke]"), name)).to_float()
    ) else panic("the eye has no white")
    expect distance(point(x, y), path_points(tab, "{who} [data-ink=eye]")[0]) < 0.1
  }
}
