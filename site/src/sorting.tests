import ./beasts { Beast, line_through }
import ./drawing { Tip, in_scenery }
import ./examples { Example }
import ./geometry { point }
import ./sketches {
  as_scenery, box_round, head_of, horse, horse_head, letter, moved, oval, sun, through,
}
import ./viability { has_family }

// Taps a drawing of an animal and some other lines. It has to come out as the animal does alone.
pub fn expect_sorted(animal: [Stroke], others: [Stroke], tap: Point) {
  alone = with_head_tapped(Drawing { strokes: animal.list() }, tap) else panic("the tap missed")
  expect alone.strokes == animal and has_family(alone)
  sorted = with_head_tapped(Drawing { strokes: others.list() + animal.list() }, tap)
    else panic("the tap missed")
  expect sorted.strokes.map(stroke => stroke.is_scenery)
    == others.map(_ => true) + animal.map(_ => false)
  expect sorted.outline() == animal and sorted.head == alone.head
}

test "a sun with rays and a name are scenery, wherever the head is tapped or nearly missed" {
  rays = [through([(330, 200), (420, 200)]), through([(200, 330), (200, 420)])]
  tap = each(horse_head.point(), point(1500.0, 300.0))
  expect_sorted([horse], [sun, letter] + rays, tap)
}

test "of two animals, the one that isn't tapped is scenery" {
  (tapped, other) = (each(Example.all).drawing(), each(Example.cat, :giraffe).drawing())
  (own, theirs) = (box_round(tapped.outline()), box_round(other.outline()))
  shift = each(own.right + 150.0 - theirs.left, own.left - 150.0 - theirs.right)
  expect_sorted(
    tapped.outline(),
    other.outline().map(line => moved(line, shift, 0.0)),
    head_of(tapped),
  )
}

test "a line of sky, a rainbow or some birds aren't joined on as a gap in the outline would be" {
  drawing = each(Example.all).drawing()
  box = box_round(drawing.outline())
  (middle, sky) = (box.center().x, box.top - each(120.0, 260.0))
  overhead: List<List<Stroke>> = [
    [line_through([point(box.left, sky), point(box.right, sky)])],
    [oval(middle, box.top, box.width() / 2.0 + 120.0, sky - box.top - 300.0, share: 0.5)],
    [-350.0, 0.0, 350.0].map(x => moved(through([(-60, -50), (0, 0), (60, -50)]), middle + x, sky)),
  ]
  expect_sorted(drawing.outline(), each(overhead), head_of(drawing))
}

test "a piece within 60 stays, as does one that's near that, and a piece at 110 doesn't" {
  gap = each(10, 35, 60)
  feelers = [through([(1330, 170 - gap), (1330, 0)]), through([(1330 + gap, 0), (1500, -100)])]
  far = through([(each(1800, 2000, 2400, 2700), 700)])
  expect_sorted([horse] + feelers, [far, through([(1710, 380), (1750, 380)])], horse_head.point())
}

test "what's inside stays however far it is from the outline, even if it's what was tapped" {
  body = [
    oval(1000.0, 700.0, 600.0, 400.0), oval(900.0, 700.0, 80.0, 80.0),
    oval(1300.0, 650.0, 40.0, 40.0),
  ]
  expect_sorted(body, [sun], each(point(1300.0, 650.0), point(1450.0, 650.0)))
}

test "an outline's pieces stay together across wide gaps that have been closed" {
  pieces = [
    through([(620, 500), (1380, 500)]),
    through([(1500, 620), (1500, 980)]),
    through([(1380, 1100), (620, 1100)]),
    through([(500, 980), (500, 620)]),
  ]
  expect_sorted(pieces, [sun, letter], point(1400.0, 700.0))
}

test "so do a head and a body that it misses by 100, and a spot in a body that has a wide gap" {
  head = oval(1400.0, 600.0, 150.0, 150.0)
  body: List<List<Stroke>> = [
    [through([(1180, 470), (500, 450), (500, 850), (1230, 800)])],
    [oval(750.0, 600.0, 400.0, 250.0)],
    [oval(850.0, 650.0, -400.0, 250.0, share: 0.9), oval(850.0, 650.0, 40.0, 40.0)],
  ]
  expect_sorted([head] + each(body), [sun, letter], point(1400.0, 600.0))
}

test "a small animal gets its family, though a name far off leaves the sheet with no body" {
  foal = moved(horse, 0.0, 600.0, scale: 0.3)
  name = moved(letter, 2500.0, 0.0)
  expect Silhouette.of([foal, name], none) is none
  expect_sorted([foal], [name], point(423.0, 702.0))
}

test "a tap is only a dot on a name, on bare paper, or in the eye of an animal with no body yet" {
  expect with_head_tapped(
    Drawing { strokes: [horse, letter] },
    each(point(1800.0, 150.0), point(900.0, 200.0)),
  ) is none
  unfinished = [through([(200, 600), (1000, 200), (1800, 600)]), oval(1000.0, 450.0, 30.0, 30.0)]
  expect with_head_tapped(Drawing { strokes: unfinished.list() }, point(1000.0, 450.0)) is none
}

test "only the pen's lines are sorted, and scenery that touches the animal stays scenery" {
  mark = through([(200, 200)], tip: each(Tip.crayon, :brush, :eye))
  drawing = Drawing { strokes: [mark, as_scenery(horse), horse] }
  sorted = with_head_tapped(drawing, horse_head.point()) else panic("the tap missed")
  expect sorted.strokes[0] == mark
    and sorted.outline() == [horse]
    and in_scenery(sorted.strokes).size == 1
}

test "a line that's sorted out is an addition, should Swap bring it back" {
  sorted = with_head_tapped(Drawing { strokes: [sun, horse] }, horse_head.point())
  expect sorted?.strokes == [Stroke { ..as_scenery(sun), is_addition: true }, horse].list()
}

test "any beast is kept whole, and parted from a sun and a name" (beast: Beast) {
  set_time_limit(2m)
  drawing = beast.figure().drawing
  box = box_round(drawing.strokes)
  others = [
    oval(box.left - 200.0, box.top - 200.0, 100.0, 100.0),
    moved(letter, box.right - 1600.0, box.top - 300.0),
  ]
  expect_sorted(drawing.strokes, others, head_of(drawing))
}
