import ./baby_size { BabySize }
import ./beasts { Dial, turned }
import ./drawing { Dot, Drawing }
import ./examples { Example }
import ./family { Family }
import ./geometry { Rect, distance, mix, nearest_on_line, point }
import ./resize { sized_ride }
import ./sketches { animal_of, bear, beast_with_back, encloses, level_beast, moved, oval, through }

fn ride_on(drawing: Drawing, size: BabySize = :usual) -> Ride {
  sized_ride(animal_of(drawing), size) else panic("there's no seat")
}

fn Ride.lies_between(self, left: F64, right: F64) -> Bool { @seat.all(p => left <= p.x <= right) }

test "the baby sits on the level end of the back, whichever end that is" {
  at_rear = ride_on(beast_with_back([(200, 450), (750, 450), (950, 600), (1150, 430), (1380, 560)]))
  expect at_rear.lies_between(200.0, 760.0) and at_rear.pose.position.y.is_near(450.0, 1.0)

  at_front = ride_on(beast_with_back([(200, 600), (400, 430), (620, 600), (820, 500), (1380, 500)]))
  expect at_front.lies_between(810.0, 1390.0) and at_front.pose.position.y.is_near(500.0, 1.0)
}

test "a level ledge that's too short is passed over for a gentle slope that's long enough" {
  ride = ride_on(beast_with_back([(200, 400), (420, 400), (520, 600), (700, 480), (1380, 520)]))

  // The least rise comes from starting just before the crest at x = 700, and ending as far below
  // it.
  expect ride.lies_between(660.0, 1130.0)
  expect 2.0 < ride.pose.degrees < 5.0
}

test "the seat is as long as the baby's body, whose belly is on it" {
  animal = animal_of(each(Example.all).drawing())
  ride = sized_ride(animal, each(BabySize.all)) else panic("there's no seat")
  cell_size = animal.anatomy.shape.grid.cell_size
  expect F64(ride.seat.size) * cell_size
    >= animal.body_bounds(animal.baby).width() * ride.pose.scale
  seat = Rect.around(ride.seat) else panic("the seat is empty")
  expect seat.has(ride.pose.place(animal.belly(animal.baby)))
}

test "the top of a head isn't a back, however flat it is" {
  ride = ride_on(beast_with_back([(200, 500), (500, 430), (800, 500), (1100, 430), (1380, 500)]))
  expect ride.lies_between(200.0, 1400.0)
}

test "an animal whose head covers its body has no seat" { expect Ride.on(animal_of(bear)) is none }

test "on a level back, the seat is over the middle of the body" {
  animal = animal_of(level_beast())
  expect Ride.on(animal) is some(ride) and ride.pose.position.x.is_near(860.0, 30.0)
}

test "spikes are bumps in the back, so a back that's all spikes still has a seat" {
  back = List.filled_by(13, i => (200 + i * 98, if i % 2 == 0 { 500 } else { 250 }))
  animal = animal_of(beast_with_back(back))
  expect animal.anatomy.kind_at(point(690.0, 290.0)) == :crest
  ride = Ride.on(animal) else panic("there's no seat")
  expect ride.pose.scale == baby_scale and ride.seat.any(p => p.y < 280.0)
}

// A bear whose large head is so far forward of its body. The further, the more back it has.
fn bear_with_head_at(forward: Int) -> Animal {
  strokes = [oval(1000.0, 800.0, 240.0, 200.0), oval(1000.0 + F64(forward), 450.0, 330.0, 300.0)]
  animal_of(Drawing { strokes: strokes.list(), head: Dot { x: 1000 + forward, y: 400 } })
}

test "as the back gets shorter, the baby gets smaller, and at last it walks" {
  scales = [350, 260, 200, 100].map(forward => Ride.on(bear_with_head_at(forward))?.pose.scale)
  [some(usual), some(smaller), some(smallest), none] = scales else panic("only the last walks")
  expect usual == 0.4 and smaller.is_near(0.3, 0.02) and smallest == 0.2
}

// The claims are about the baby that was measured, so the family has to show that very one.
test "the baby that's shown is the one that was measured, and is the smallest" {
  animal = bear_with_head_at(each(350, 200))
  family = Family.of(animal, each(1, 5), 2.0)
  baby = family.young[family.young.size - 1]
  expect baby.net == animal.baby and baby.pose == Ride.on(animal)?.pose
  expect family.young.all(one => one == baby or one.pose.scale > baby.pose.scale)
}

// Where a line that runs from left to right is at `x`.
fn level_at(line: [Point], x: F64) -> F64 {
  i = line.find_where(p => p.x > x) else panic("the line stops short")
  mix(line[i - 1].y, line[i].y, (x - line[i - 1].x) / (line[i].x - line[i - 1].x))
}

fn drawn_rise(line: [Point], left: F64, right: F64) -> F64 {
  ends = [left, right].map(x => point(x, level_at(line, x)))
  Rect.around(ends + line.filter(p => left < p.x < right))?.height() else panic("it has two ends")
}

// This goes by the line that was drawn, and knows nothing of the grid that measures it.
test "on any bumpy back, the baby's body lies along the flattest stretch" (dips: [u8; 7]) {
  set_time_limit(2m)
  corners = List.filled_by(7, i => (200 + i * 196, 430 + Int(dips[i]) * 37 % 120))
  shoulder = [(1400, 420), (1480, 420), (1481, 250)]
  line = (corners + shoulder).map(((x, y)) => point(F64(x), F64(y)))
  animal = animal_of(beast_with_back(corners))
  for size in BabySize.all {
    ride = sized_ride(animal, size) else panic("there's no seat")
    cell_size = animal.anatomy.shape.grid.cell_size
    expect ride.seat.all(
      p => nearest_on_line(p, line) is some(near) and distance(near, p) < cell_size
    )

    // A sharp rump may be taken for a tail, and the shoulder for a neck, but the rest is all back.
    (left, right) = (ride.seat[0].x, ride.seat[ride.seat.size - 1].x)
    for from in 400..1330 - (right - left).to_int_clamped() by 5 {
      other = drawn_rise(line, F64(from), F64(from) + right - left)
      expect drawn_rise(line, left, right) < other + cell_size
    }

    body = animal.body_bounds(animal.baby)
    ends = [body.left, body.right].map(x => ride.pose.place(point(x, ride.pose.anchor.y)))
    expect ends.all(end => left - cell_size < end.x < right + cell_size)
  }
}

test "the baby sits on a slim body, and not on the large head that was tapped" {
  strokes = [
    oval(700.0, 700.0, 400.0, 84.0),
    oval(1330.0, 500.0, 300.0, 300.0),
    through([(500, 772), (500, 1050)]),
    through([(900, 772), (900, 1050)]),
  ]
  ride = ride_on(Drawing { strokes: strokes.list(), head: Dot { x: 1330, y: 500 } })
  expect ride.lies_between(300.0, 1100.0)
}

test "the baby sits on a stick animal's spine" {
  legs = [550, 700, 1050, 1180].map(x => through([(x, 620), (x, 1000)]))
  spine = through([(1330, 490), (1200, 620), (500, 620), (380, 420)])
  strokes = legs + [spine, oval(1450.0, 400.0, 150.0, 150.0)]
  ride = ride_on(Drawing { strokes, head: Dot { x: 1450, y: 400 } })
  expect ride.lies_between(500.0, 1200.0) and ride.pose.position.y.is_near(620.0, 1.0)
}

test "a head that just misses the body covers the back, as one that touches it does" {
  strokes = [bear.strokes[0], oval(1000.0, 270.0, 330.0, 300.0)]
  seat = Ride.on(animal_of(Drawing { strokes, head: Dot { x: 1000, y: 270 } }))?.seat else []
  expect seat.all(p => (p.x - 1000.0).abs() > 100.0)
}

test "wherever the head hangs, the baby's body is clear of it, and it rides if the head is well away" (
  forward: Dial,
  height: Dial,
  size: Dial,
) {
  set_time_limit(2m)
  (x, gap, radius) =
    (turned(forward, 0.0, 400.0), turned(height, -20.0, 300.0), turned(size, 120.0, 280.0))
  (body, head) = (oval(0.0, 0.0, 350.0, 200.0), oval(x, -200.0 - gap - radius, radius, radius))
  animal = animal_of(Drawing { strokes: [body, head], head: Dot.near(mean(head.points())) })
  for baby_size in BabySize.all {
    ride = sized_ride(animal, baby_size)
    if x > radius or gap > 200.0 { expect ride is not none }

    pose = ride?.pose else continue
    rider = body.points().map(p => pose.place(animal.lattice.carry(animal.baby, p)))
    expect rider.count(p => encloses([head.points()], p)) == 0
  }
}

test "where the back allows, a Big or a Tiny baby differs from the usual one only in scale" {
  (size, scale) = each((BabySize.big, 0.5), (BabySize.tiny, 0.3))
  beast = level_beast()
  pose = ride_on(beast, size: size).pose
  expect pose.scale.is_near(scale, 1e-9) and Pose { ..pose, scale: 0.4 } == ride_on(beast).pose
}

test "a Tiny baby that stays on a curved back doesn't rise or lean any differently" {
  giraffe = Example.giraffe.drawing()
  expect Pose { ..ride_on(giraffe, size: :tiny).pose, scale: 0.4 } == ride_on(giraffe).pose
}

// The level ledge at the rear ends at `end`, and there's a long, gentle slope in front of it.
fn beast_with_ledge_to(end: Int) -> Drawing {
  beast_with_back([(200, 400), (end, 400), (end + 40, 560), (end + 100, 480), (1380, 520)])
}

test "a Big baby leaves a ledge that only holds a usual one, and a Tiny one finds a shorter" {
  for (end, on_ledge) in [(680, [true, false, true]), (560, [false, false, true])] {
    rides = BabySize.all.map(size => ride_on(beast_with_ledge_to(end), size: size))
    expect rides.map(ride => ride.seat.all(p => p.y == 400.0)) == on_ledge
    expect rides.all(ride => ride.seat.all(p => p.y == 400.0) or ride.seat[0].x > F64(end))
  }
}

// In percent of the size that it usually has on this animal.
fn percent_on(animal: Animal, size: BabySize) -> Int? {
  (usual, sized) = (try Ride.on(animal), try sized_ride(animal, size))
  (100.0 * sized.pose.scale / usual.pose.scale).round().to_int()
}

test "a baby that was made small is resized from that, and grows only as far as its back holds it" {
  bears = [350, 260, 190, 180, 170].map(forward => bear_with_head_at(forward))
  expect bears.map(it => percent_on(it, :big)) == [some(125), 125, 111, 101, none]
  expect bears.map(it => percent_on(it, :tiny)) == [some(75), 75, 75, 75, none]
}

// A box whose head reaches back over all of it, so far above.
fn beast_under_head(gap: Int) -> Animal {
  body = through([(500, 600), (1200, 600), (1200, 1000), (500, 1000), (500, 600)])
  neck = through([(1200, 700), (1400, 700), (1400, 450 - gap), (1300, 450 - gap)])
  head = through([(400, 600), (1300, 600), (1300, 300), (400, 300), (400, 600)])
  strokes = [body, neck, moved(head, 0.0, -F64(gap))]
  animal_of(Drawing { strokes: strokes.list(), head: Dot { x: 850, y: 450 - gap } })
}

test "under a low head, a Big baby grows only as far as there's room above it" {
  // The body is 400 high, so a usual baby needs 160 and a Big one 200.
  expect [205, 185, 165, 150].map(gap => percent_on(beast_under_head(gap), :big))
    == [some(125), 114, 102, none]
}
