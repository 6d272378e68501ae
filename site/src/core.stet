// The thick parts of an animal: its head and its body. Each is made of circles that fit inside the
// outline, so the thin parts are whatever those circles can't reach.
import ./geometry { Point, distance }
import ./silhouette { Silhouette }
import ./slim { with_slim_body }
import ./spread { spread }
import ./touch { touches }

// The body is where the animal is at least this thick, as a share of its thickest.
const body_thickness = 0.62

// A tap on something thinner than this share of the animal is on a snout, an ear or a horn.
const thinnest_head = 0.4

// And anything thinner than this is no more than a line.
const thinnest_flesh = 0.2

// The net is too coarse to enlarge a head whose radius is under this share of the animal's size.
const smallest_head = 0.03

pub data Circle { center: Point, radius: F64 }

pub fn Circle.has(self, p: Point) -> Bool { distance(p, @center) <= @radius }

// A stick body is too thin to hold a circle, so its `body` is in the air above it.
pub data Core { head: Circle, body: Circle, is_body: List<Bool>, is_stick: Bool = false }

// It's none if the tap missed the animal.
pub fn Core.find(shape: Silhouette, tap: Point) -> Core? {
  if not touches(tap, shape) { return none }

  solid = shape.grid.cells_where(cell => shape.is_solid(cell))
  circles = solid.map(cell => circle_at(shape, cell))
  touched = try circles.min_by(circle => distance(circle.center, tap))

  thickest = try circles.max_by(circle => circle.radius)
  var head = head_near(touched.center, circles, thickest.radius)
  var body = body_apart_from(head, circles) else thickest

  // An animal that's one round lump has no second thick part, so its head is a patch of its body.
  is_only_line = shape.is_bare_line(shape.grid.cell_at(body.center))
  if is_only_line or body.radius < 0.3 * head.radius or body == thickest and head.has(body.center) {
    body = thickest
    inward = circles.filter(circle => circle.radius >= thinnest_head * thickest.radius)
    patch = try inward.min_by(circle => distance(circle.center, tap))
    head = Circle { center: patch.center, radius: 0.5 * thickest.radius }
  }

  head.radius = max(head.radius, smallest_head * shape.bounds.longest_side())
  core = Core { head, body, is_body: body_cells(shape, head, body) }
  with_slim_body(core, shape, circles) else core
}

fn circle_at(shape: Silhouette, cell: Int) -> Circle {
  Circle { center: shape.grid.center(cell), radius: shape.thickness[cell] }
}

// Moves from the tap to ever larger circles. If those lead into the body, the head widens into the
// shoulders with no neck, and then it's the first circle that's large enough to be a head.
fn head_near(tap: Point, circles: [Circle], thickest: F64) -> Circle {
  // A tap on a whisker or the tip of a horn means the flesh nearby. If there's none, the head is
  // only lines, and it's whatever lies round the tap.
  flesh = circles.filter(
    circle => circle.radius >= thinnest_flesh * thickest
      and distance(circle.center, tap) <= 0.7 * thickest
  )
  touched = flesh.min_by(circle => distance(circle.center, tap))
    else return Circle { center: tap, radius: thinnest_head * thickest }

  smallest = climb(touched, circles, thinnest_head * thickest)
  summit = climb(smallest, circles, thickest)
  is_head = summit.radius < 0.8 * thickest
    and distance(summit.center, smallest.center) < 2.0 * summit.radius
  if is_head { summit } else { largest_round(smallest, circles, 0.5) }
}

fn climb(start: Circle, circles: [Circle], enough: F64) -> Circle {
  var circle = start
  while circle.radius < enough {
    larger = largest_round(circle, circles, 0.9)
    if larger.radius <= circle.radius { break }
    circle = larger
  }

  circle
}

// The largest circle that has the center of `start` within `reach` times its radius.
fn largest_round(start: Circle, circles: [Circle], reach: F64) -> Circle {
  near = circles.filter(circle => distance(circle.center, start.center) <= reach * circle.radius)
  near.max_by(circle => circle.radius) else start
}

// A bushy tail can be as thick as a body, so this favors the middle of the animal.
fn body_apart_from(head: Circle, circles: [Circle]) -> Circle? {
  middle = circles.sum(circle => circle.center.x) / F64(circles.size)
  apart = circles.filter(circle => not head.has(circle.center))
  try apart.max_by(circle => circle.radius - 0.2 * (circle.center.x - middle).abs())
}

// The cells that a large circle can cover by rolling from the body's middle, short of any head.
pub fn body_cells(shape: Silhouette, head: Circle?, body: Circle) -> List<Bool> {
  start = shape.grid.cell_at(body.center)
  ridges = shape.grid.regions(cell => cell == start or is_on_ridge(shape, head, body, cell))
  ridge = ridges.first_where(cells => cells.has(start)) else panic("the start is in a region")
  covered_from(ridge, shape)
}

// The cells of each other lump that's thick enough to be a body, and is level with this one.
pub fn Core.other_lumps(self, shape: Silhouette) -> List<List<Bool>> {
  grid = shape.grid
  round_head = Circle { ..@head, radius: @head.radius + 2.0 * grid.cell_size }
  grid
    .regions(cell => not @is_body[cell] and is_on_ridge(shape, @head, @body, cell))
    .filter(ridge => {
      // What's left of the head outside its circle is thickest at that circle's rim.
      peak = grid.center(ridge.max_by(cell => shape.thickness[cell]) else panic("it has a cell"))
      (peak.y - @body.center.y).abs() < 0.75 * @body.radius and not round_head.has(peak)
    })
    .map(ridge => covered_from(ridge, shape))
}

fn is_on_ridge(shape: Silhouette, head: Circle?, body: Circle, cell: Int) -> Bool {
  shape.thickness[cell] >= body_thickness * body.radius
    and not (head is some(circle) and circle.has(shape.grid.center(cell)))
}

fn covered_from(ridge: [Int], shape: Silhouette) -> List<Bool> {
  spread(shape.grid, ridge, cell => shape.thickness[cell], _ => 1).distance
    .map(beyond => beyond <= 0.0)
}
