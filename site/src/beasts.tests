// Generated animals. Each knows where its own parts were drawn, so a test can measure them without
// trusting the parts that the page finds.
import ./drawing { Dot, Drawing, Ink, Stroke, Tip }
import ./geometry { Point, point }
import ./sketches { oval }

// How far a measurement is from the least to the most that it can be.
pub type Dial = Int where 0 <= it <= 20

pub fn turned(dial: Dial, least: F64, most: F64) -> F64 {
  least + (most - least) * F64(dial) / 20.0
}

// A limb of width 0 is a stick. `stub` is a short line that hangs from the middle of the belly.
pub data Beast {
  size: Dial = 5,
  faces_left: Bool = false,
  body_length: Dial = 10,
  body_height: Dial = 10,
  leg_length: Dial = 8,
  leg_width: Dial = 0,
  leg_spread: Dial = 0,
  raised_feet: [Dial; 4] = [0, 0, 0, 0],
  stub: Dial? = none,
  head_size: Dial = 10,
  head_height: Dial = 10,
  neck: Dial = 0,
  snout_length: Dial = 10,
  snout_width: Dial = 0,
  snout_droop: Dial = 0,
  tail: Dial? = none,
}

pub data Limb { root: Point, tip: Point }

// A beast as it lies on the paper.
pub data Figure {
  drawing: Drawing,
  body: List<Point>,
  head: List<Point>,
  legs: List<Limb>,
  snout: Limb,
}

pub fn line_through(points: [Point], tip: Tip = :pen) -> Stroke {
  Stroke { ink: Ink { tip, color: :ink }, dots: points.map(p => Dot.near(p)) }
}

// A drawing of some pen lines, none of which is taken for scenery.
pub fn drawing_of(lines: [List<Point>], head: Point) -> Drawing {
  Drawing { strokes: lines.map(line => line_through(line)), head: Dot.near(head) }
}

pub fn heading(degrees: F64) -> Point {
  point(degrees.to_radians().cos(), degrees.to_radians().sin())
}

// The sides of a wide limb start a little inside what it's joined to.
fn Limb.outline(self, width: F64) -> List<Point> {
  if width == 0.0 { return [@root, @tip] }
  along = (@tip - @root).normalize_or_zero()
  (start, aside) = (@root - along * (width / 2.0), along.perpendicular() * (width / 2.0))
  [start + aside, @tip + aside * 0.7, @tip - aside * 0.7, start - aside]
}

// It's laid out facing right, round the middle of its body, and then moved onto the paper.
pub fn Beast.figure(self) -> Figure {
  (across, down) = (turned(@body_length, 260.0, 500.0), turned(@body_height, 140.0, 240.0))
  body = oval(0.0, 0.0, across, down).points()

  leg_length = turned(@leg_length, 170.0, 470.0)
  legs = List.filled_by(4, i => {
    place = [-0.6, -0.28, 0.28, 0.6][i]
    root = point(across * place, down * (1.0 - place * place).sqrt())
    lowest = down + leg_length * turned(@raised_feet[i], 1.0, 0.6)
    Limb { root, tip: point(root.x + place * turned(@leg_spread, 0.0, 0.6) * leg_length, lowest) }
  })

  radius = down * turned(@head_size, 0.5, 0.95)
  up = heading(turned(@head_height, -15.0, -60.0))
  shoulder = point(across * heading(-25.0).x, down * heading(-25.0).y)
  throat = shoulder + up * turned(@neck, -10.0, 290.0)
  center = throat + up * radius
  head = oval(center.x, center.y, radius, radius).points()
  forward = heading(turned(@snout_droop, -10.0, 40.0))
  snout = Limb {
    root: center + forward * radius,
    tip: center + forward * radius * turned(@snout_length, 1.8, 3.5),
  }

  var lines: List<List<Point>> = [body, head, [shoulder, throat]]
  lines.push(snout.outline(turned(@snout_width, 0.0, 0.6 * radius)))
  for leg in legs {
    lines.push(leg.outline(turned(@leg_width, 0.0, 0.2 * across)))
  }

  if @stub is some(stub) {
    lines.push([point(0.0, down), point(0.0, down + turned(stub, 52.0, 152.0))])
  }

  if @tail is some(tail) {
    lines.push([
      point(-across, 0.0),
      point(-across, 0.0) + heading(turned(tail, 150.0, 240.0)) * 260.0,
    ])
  }

  Figure {
    drawing: drawing_of(lines.map(line => line.map(p => @on_paper(p))), @on_paper(center)),
    body: body.map(p => @on_paper(p)),
    head: head.map(p => @on_paper(p)),
    legs: legs.map(leg => Limb { root: @on_paper(leg.root), tip: @on_paper(leg.tip) }),
    snout: Limb { root: @on_paper(snout.root), tip: @on_paper(snout.tip) },
  }
}

fn Beast.on_paper(self, p: Point) -> Point {
  facing = if @faces_left { -1.0 } else { 1.0 }
  point(1000.0, 600.0) + point(p.x * facing, p.y) * turned(@size, 0.5, 2.5)
}
