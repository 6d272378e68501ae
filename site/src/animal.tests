// Whatever a child scribbles, the page has to make a family of it, or wait for more.
import ./arrival { arriving }
import ./beasts { Beast, line_through }
import ./borders { borders_where }
import ./drawing { Drawing, Stroke, Tip }
import ./examples { Example }
import ./family { Family }
import ./geometry { mix }
import ./lattice { magnification }
import ./likeness { carry_strokes, pin_strokes }
import ./meetings { Marked, slipped_marks, widest_parting }
import ./net { Spot }
import ./silhouette { Silhouette }
import ./sketches { animal_of, oval, through }
import ./stride { Stride }

type Doodle = blob(x: u8, y: u8, across: u8, down: u8) | zigzag(corners: [(u8, u8); 4])

fn Doodle.stroke(self) -> Stroke {
  match self {
    :blob(x, y, across, down) =>
      oval(F64(x) * 6.0, F64(y) * 4.0, F64(across) * 2.0 + 20.0, F64(down) * 2.0 + 20.0)
    :zigzag(corners) => through(corners.map(((x, y)) => (Int(x) * 6, Int(y) * 4)))
  }
}

// The head is tapped somewhere along the outline.
fn tapped(strokes: [Stroke], tap: u8) -> Drawing {
  dots = strokes.flat_map(stroke => stroke.dots)
  Drawing { strokes: strokes.list(), head: dots[Int(tap) * dots.size / 256] }
}

fn animal_from(doodles: [Doodle], tap: u8) -> Animal? {
  strokes = doodles.map(doodle => doodle.stroke())
  if Silhouette.of(strokes, tapped(strokes, tap).head?.point()) is none { return none }
  animal_of(tapped(strokes, tap))
}

test "any scribble with a body gets a family, whose baby has a larger head" (
  doodles: [Doodle; 3],
  tap: u8,
) {
  set_time_limit(5m)
  animal = animal_from(doodles, tap) else return
  family = Family.of(animal, 2, 1.5)
  expect family.bounds.width().is_finite() and family.bounds.height().is_finite()
  expect arriving(animal, family, 1, 1.5).pose.position.is_finite()
  expect magnification(animal.baby, [animal.lattice.pin(animal.anatomy.head.center)]) > 1.1
}

// How many times as long in this direction the baby's flesh is than the adult's, on average.
fn length_ratio(cells: [Int], direction: Point, animal: Animal) -> F64 {
  grid = animal.anatomy.shape.grid
  total = cells.sum(cell => {
    ends = [-0.5, 0.5].map(side => grid.center(cell) + direction * (side * grid.cell_size))
    (animal.lattice.carry(animal.baby, ends[1]) - animal.lattice.carry(animal.baby, ends[0])).dot(
      direction
    )
  })

  total / grid.cell_size / F64(cells.size)
}

// A sliver that's wedged against the head is dragged along with it, so it may not shrink outright.
test "a scribble's legs and snouts fall behind its head, and a large leg shrinks" (
  doodles: [Doodle; 3],
  tap: u8,
) {
  set_time_limit(2m)
  animal = animal_from(doodles, tap) else return
  (anatomy, shape) = (animal.anatomy, animal.anatomy.shape)
  head = magnification(animal.baby, [animal.lattice.pin(anatomy.head.center)])
  for i, part in anatomy.parts {
    if part.kind is not :leg | :snout { continue }
    cells = shape.grid.cells_where(cell => anatomy.part_of[cell] == i and shape.is_solid(cell))
    direction = if part.kind == :leg {
      point(0.0, 1.0)
    } else {
      (part.tip - part.root).normalize_or_zero()
    }

    ratio = length_ratio(cells, direction, animal)
    expect ratio < head
    if part.kind == :leg and cells.size >= 300 { expect ratio < 1.0 }
  }
}

test "a head that's only the corner of a zigzag grows too" {
  doodles = [
    Doodle.blob(93, 0, 170, 176),
    :zigzag([(30, 166), (109, 0), (67, 95), (30, 60)]),
    :blob(36, 11, 0, 224),
  ]
  animal = animal_from(doodles, 124) else panic("there's no body")
  expect magnification(animal.baby, [animal.lattice.pin(animal.anatomy.head.center)]) > 1.4
}

test "so does a head that's tiny beside the whole drawing" {
  doodles = [
    Doodle.blob(97, 0, 2, 233),
    :blob(248, 0, 125, 1),
    :zigzag([(1, 169), (125, 81), (26, 123), (29, 144)]),
  ]
  animal = animal_from(doodles, 53) else panic("there's no body")
  expect magnification(animal.baby, [animal.lattice.pin(animal.anatomy.head.center)]) > 1.2
}

fn side(from: Spot, to: Spot, p: Spot) -> Int {
  ((to.x - from.x) * (p.y - from.y) - (to.y - from.y) * (p.x - from.x)).clamp(-1, 1)
}

fn count_crossings(first: [Spot], second: [Spot]) -> Int {
  var count = 0
  for i in 1..first.size {
    for j in 1..second.size {
      (a, b, c, d) = (first[i - 1], first[i], second[j - 1], second[j])
      if (side(a, b, c) > 0) != (side(a, b, d) > 0) and (side(c, d, a) > 0) != (side(c, d, b) > 0) {
        count += 1
      }
    }
  }

  count
}

// How many times each stroke crosses each earlier one.
fn crossings(strokes: [Stroke], animal: Animal, net: Net) -> List<Int> {
  lines = carry_strokes(pin_strokes(strokes, animal.lattice), net)
  List
    .filled_by(
      lines.size,
      i => lines[..i].map(earlier => count_crossings(lines[i].spots, earlier.spots)),
    )
    .flatten()
}

test "lines cross on the young just where they do on the adult, even in mid-stride" {
  drawing = each(Example.all).drawing()
  animal = animal_of(drawing)

  // These long straight lines go over the head, the legs and the air between them.
  stripes = [
    through([(11, 1003), (1990, 977)], tip: :crayon),
    through([(603, 21), (1207, 1240)], tip: :crayon),
    through([(1911, 103), (307, 1109)], tip: :crayon),
  ]
  strokes = drawing.outline().first_items(1).list() + stripes.list()
  on_adult = crossings(strokes, animal, animal.adult)
  expect on_adult.sum() >= 7

  striding = Stride.of(animal).for_young(animal.adult, animal.baby, 1.0).forth
  for net in [animal.net_at(0.5), animal.baby, striding] {
    expect crossings(strokes, animal, net) == on_adult
  }
}

// Its corners may be anywhere on the animal, or beyond the edge of its net.
type Zigzag = [(u8, u8); 3]

fn stroke_over(drawing: Drawing, zigzag: Zigzag, tip: Tip) -> Stroke {
  inked = Rect.around(drawing.strokes.flat_map(stroke => stroke.points())) else panic("it's blank")
  area = inked.padded(0.15 * inked.longest_side())

  // Generated numbers are mostly small, and this scatters them.
  corners = zigzag.map(((x, y)) => point(F64(x *% 157), F64(y *% 99 +% 128)) / 255.0)
  line_through(
    corners.map(p => point(mix(area.left, area.right, p.x), mix(area.top, area.bottom, p.y))),
    tip,
  )
}

// A youngster, the baby, and the adult and the baby in mid-stride.
fn other_nets(animal: Animal) -> List<Net> {
  stride = Stride.of(animal)
  [
    animal.net_at(0.4),
    animal.baby,
    stride.after(animal.adult, 0.2),
    stride.for_young(animal.adult, animal.baby, 1.0).after(animal.baby, 0.75),
  ]
}

fn lines_on(net: Net, strokes: [Stroke], animal: Animal) -> List<List<Point>> {
  carry_strokes(pin_strokes(strokes, animal.lattice), net)
    .map(line => line.spots.map(spot => animal.lattice.point(spot)))
}

fn marked_on(net: Net, borders: [List<Point>], marks: [Stroke], animal: Animal) -> Marked {
  Marked {
    borders: borders.map(border => {
      animal.lattice.pin_line(border + [border[0]]).map(pin => animal.lattice.point(net.carry(pin)))
    }),
    marks: lines_on(net, marks, animal).flatten(),
  }
}

fn expect_true_likenesses(drawing: Drawing, zigzags: [Zigzag]) {
  animal = animal_of(drawing)
  (anatomy, spacing) = (animal.anatomy, animal.lattice.spacing)
  marks = zigzags.map(zigzag => stroke_over(drawing, zigzag, :crayon))
    + anatomy.parts.map(part => line_through([anatomy.body.center, part.root, part.tip], :crayon))
  strokes = drawing.strokes + marks
  parts = List.filled_by(
    anatomy.parts.size,
    i => borders_where(anatomy.shape, cell => anatomy.part_of[cell] == i),
  )

  for net in other_nets(animal) {
    parting = widest_parting(
      lines_on(animal.adult, strokes, animal),
      lines_on(net, strokes, animal),
      spacing,
    )
    expect parting is some(cells) and cells < 1.0 / 16.0
    for borders in parts {
      expect slipped_marks(
        marked_on(animal.adult, borders, marks, animal),
        marked_on(net, borders, marks, animal),
        spacing,
      ) == []
    }
  }
}

test "on any scribble's young, lines meet as they did and marks keep to their parts" (
  doodles: [Doodle; 3],
  tap: u8,
  zigzags: [Zigzag; 2],
) {
  set_time_limit(2m)
  strokes = doodles.map(doodle => doodle.stroke())
  if Silhouette.of(strokes, tapped(strokes, tap).head?.point()) is none { return }
  expect_true_likenesses(tapped(strokes, tap), zigzags)
}

test "so they do on any beast's, even once the pen has added to it or its head has been moved" (
  beast: Beast,
  addition: Zigzag?,
  tap: u8?,
  zigzags: [Zigzag; 2],
) {
  set_time_limit(2m)
  var drawing = beast.figure().drawing
  if addition is some(zigzag) { drawing.strokes.push(stroke_over(drawing, zigzag, :pen)) }
  expect_true_likenesses(
    if tap is some(along) { tapped(drawing.strokes, along) } else { drawing },
    zigzags,
  )
}
