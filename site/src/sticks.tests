// Animals whose body is a single line, or not much more.
import test_tabs { css }
import ./animal { Animal }
import ./baby_size { BabySize }
import ./beasts { Dial, drawing_of, heading, line_through, turned }
import ./drawing { Drawing, Stroke }
import ./geometry { Point, nearest_on_line, point, points_along }
import ./readings { baby, everyone, path_points, placed }
import ./resize { sized_ride }
import ./sketches { animal_of, count_of, oval, tapped_at, through }
import ./steps { open_with, settle, tap_at }

// How far the lowest point of the baby's spine is below a level one at y = 600, between two places.
fn sag_of(animal: Animal, size: BabySize, hind: F64, front: F64) -> F64 {
  ride = sized_ride(animal, size) else panic("there's no seat")
  spine = points_along([point(hind, 600.0), point(front, 600.0)], 10.0)
  spine.map(p => ride.pose.place(animal.lattice.carry(animal.baby, p)).y - 600.0).max() else 0.0
}

fn legs_at(places: [Int]) -> List<Stroke> { places.map(x => through([(x, 600), (x, 1000)])) }

test "a stick animal's baby lies on its spine" {
  tail = each(List<Stroke>(), [through([(500, 600), (150, 420)])])
  lines = [oval(1450.0, 520.0, 130.0, 130.0), through([(500, 600), (1350, 600)])]
    + legs_at([550, 700, 1100, 1250])
  animal = animal_of(tapped_at(lines + tail, point(1450.0, 520.0)))
  expect sag_of(animal, each(BabySize.all), 550.0, 1250.0).abs() <= 14.0
}

const anteater: List<Stroke> = [
  through([(500, 600), (1400, 600), (1465, 535)]),
  oval(1500.0, 500.0, 50.0, 50.0),
  through([(500, 600), (100, 400)]),
  through([(1550, 500), (1800, 550)]),
] + legs_at([550, 700, 1200, 1350])

test "so does that of a stick anteater, whose head is small" {
  drawing = tapped_at(anteater, point(1500.0, 500.0))
  animal = animal_of(drawing)
  expect drawing.outline().size == 8 and count_of(:leg, animal.anatomy) == 4
  expect animal.anatomy.kind_at(point(1780.0, 546.0)) == :snout
  expect sag_of(animal, each(BabySize.all), 550.0, 1350.0).abs() <= 14.0
}

test "the page shows the stick anteater's family, with the baby on the spine" with test_tabs {
  tab = open_with(Drawing { strokes: anteater })
  tap_at(tab, 1500, 500)
  settle()
  expect everyone.all(who => tab.count(css("{who} .stroke")) == 8)

  // The last four lines are the legs, which start on the spine.
  hips = [5, 6, 7, 8].map(i => path_points(tab, "{baby} [data-ink=pen]:nth-of-type({i})")[0])
  expect hips.all(hip => placed(tab, baby, hip).y.is_near(600.0, 14.0))
}

// With no `depth`, its body is a single line.
data Build {
  faces_left: Bool = false,
  depth: Dial? = none,
  length: Dial = 10,
  slope: Dial = 10,
  arch: Dial = 10,
  head_size: Dial = 10,
  neck: Dial = 0,
  leg_spread: Dial = 0,
  tail: Dial? = none,
}

// The point that's `along` the body, from -1 to 1, and on its back at -1 or its belly at 1.
fn Build.at(self, along: F64, side: F64) -> Point {
  x = along * turned(@length, 350.0, 550.0)
  bulge = 1.0 - along * along
  down = @depth.map(depth => turned(depth, 15.0, 200.0)) else 0.0
  y = x * turned(@slope, -0.2, 0.2)
    + bulge * turned(@arch, -50.0, 50.0)
    + side * down * bulge.sqrt()
  point(x, y)
}

fn Build.on_paper(self, p: Point) -> Point {
  point(if @faces_left { -p.x } else { p.x }, p.y)
}

// The back or the belly, as far as `reach` each way.
fn Build.edge(self, side: F64, reach: F64) -> List<Point> {
  List.filled_by(41, i => @at(reach * (F64(i) - 20.0) / 20.0, side))
}

fn Build.drawing(self) -> Drawing {
  (rump, shoulder) = (@at(-1.0, 0.0), @at(1.0, 0.0))
  radius = turned(@head_size, 40.0, 250.0)
  throat = shoulder + heading(-55.0) * turned(@neck, 0.0, 200.0)
  center = throat + heading(-35.0) * radius
  var lines: List<List<Point>> = [
    @edge(-1.0, 1.0) + [throat],
    oval(center.x, center.y, radius, radius).points(),
  ]
  if @depth is not none { lines.push(@edge(1.0, 1.0)) }
  for along in [-0.75, -0.45, 0.4, 0.7] {
    hip = @at(along, 1.0)
    lines.push([hip, point(hip.x * turned(@leg_spread, 1.0, 1.3), 520.0)])
  }

  if @tail is some(tail) {
    lines.push([rump, rump + heading(turned(tail, 150.0, 250.0)) * 380.0])
  }

  drawing_of(lines.map(line => line.map(p => @on_paper(p))), @on_paper(center))
}

// How far the lowest point of one of the baby's lines is below the seat.
fn depth_of(line: [Point], animal: Animal, size: BabySize) -> F64 {
  ride = sized_ride(animal, size) else panic("there's no seat")
  depths = line.map(p => {
    placed = ride.pose.place(animal.lattice.carry(animal.baby, p))
    placed.y - (nearest_on_line(placed, ride.seat)?.y else panic("the seat is empty"))
  })

  depths.max() else panic("the line is empty")
}

// This goes by the lines that were drawn, and knows nothing of the belly that the page finds.
test "whatever its build, a riding baby neither floats over its parent's back nor hangs under it" (
  build: Build,
) {
  set_time_limit(2m)
  drawing = build.drawing()
  animal = animal_of(drawing)

  // A baby with flesh sits astride, and one end of it may sink into its parent's coat.
  reach = if build.depth is none { 0.7 } else { 0.0 }
  back = build.edge(-1.0, reach).map(p => build.on_paper(p))
  belly = build.edge(1.0, 1.0).map(p => build.on_paper(p))
  for size in BabySize.all {
    expect depth_of(back, animal, size) <= 14.0 and depth_of(belly, animal, size) >= -14.0
  }
}

test "a snake's baby lies along its back, even if that slopes or winds" {
  (wave, slope) = each((0.0, 0.0), (0.0, 0.4), (100.0, 0.0), (60.0, -0.3))
  middle = List.filled_by(61, i => {
    point(30.0 * F64(i), slope * 30.0 * F64(i) + wave * (F64(i) / 6.0).sin())
  })

  [back, belly] = [-42.0, 42.0].map(side => middle.map(p => p + point(0.0, side)))
    else panic("there are two sides")
  snake = line_through(back + belly.reversed() + [back[0]])
  animal = animal_of(tapped_at([snake], middle[58]))
  expect depth_of(belly[..55], animal, each(BabySize.all)).abs() <= 14.0
}
