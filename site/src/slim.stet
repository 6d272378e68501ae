// Children often draw a big head on a slim body, or on a single line. The only thick part of such
// an animal is its head, so its body has to be looked for among the thin parts.
import ./core { Circle, Core, body_cells }
import ./geometry { Rect, mean, point }
import ./grid { Grid }
import ./silhouette { Silhouette }
import ./spread { distances }

// These are measured in radii of the thickest part. Without legs, a short body is likelier to be a
// whale's tail.
const widest_head = 3.4
const shortest_body = 1.2
const shortest_legless_body = 3.0

// It's none unless `guess` has both the head and the body in one round lump, and there's a slim
// body beside that.
pub fn with_slim_body(guess: Core, shape: Silhouette, circles: [Circle]) -> Core? {
  grid = shape.grid
  head = try circles.max_by(circle => circle.radius)
  is_lump = body_cells(shape, none, head)
  lump = try bounds_of(is_lump, grid)
  if lump.width() > widest_head * head.radius { return none }
  if not [guess.head, guess.body].all(it => is_lump[grid.cell_at(it.center)]) { return none }

  // A lump that stands on its own feet is a body, as a chick's or a mouse's is.
  has_legs = shape.bounds.bottom > lump.bottom + 0.1 * head.radius
  feet = circles.map(it => it.center).filter(p => p.y > (lump.bottom + shape.bounds.bottom) / 2.0)
  if has_legs and Rect.around(feet)?.padded(0.2 * head.radius) is some(stance) {
    if stance.left <= lump.center().x <= stance.right { return none }
  }

  shortest = head.radius * (if has_legs { shortest_body } else { shortest_legless_body })
  from_lump = distances(grid, grid.cells_where(cell => is_lump[cell]))
  beside = circles.filter(it => from_lump[grid.cell_at(it.center)] > it.radius)
  body = try beside.max_by(circle => circle.radius)

  // The ends of a very thin body would be taken for tails, along with any legs that join on there.
  if body.radius > grid.cell_size * (if has_legs { 6.0 } else { 3.0 }) {
    is_body = body_cells(shape, head, body)
    if (try bounds_of(is_body, grid)).width() >= shortest { return Core { head, body, is_body } }
  }

  spine = try spine_of(shape, from_lump)
  length = (try Rect.around(spine.map(cell => grid.center(cell)))).width()
  if not has_legs or length < shortest { return none }

  // Limbs are told apart by where they join a round body, so the line stands for the belly of one.
  radius = length / 4.0
  center = mean(spine.map(cell => grid.center(cell))) - point(0.0, radius)
  var is_body = List.filled(grid.count(), false)
  for cell in spine { is_body[cell] = true }
  Core { head, body: Circle { center, radius }, is_body, is_stick: true }
}

fn bounds_of(is_in: [Bool], grid: Grid) -> Rect? {
  Rect.around(grid.cells_where(cell => is_in[cell]).map(cell => grid.center(cell)))
}

// The cells of the longest line outside the head that runs more across than down.
fn spine_of(shape: Silhouette, from_head: [F64]) -> List<Int>? {
  lines = shape.grid.regions(cell => {
    shape.is_solid(cell)
      and from_head[cell] > 3.0 * shape.grid.cell_size
      and runs_across(shape, cell)
  })

  lines.max_by(cells => cells.size)
}

fn runs_across(shape: Silhouette, cell: Int) -> Bool {
  [-4, 4].all(across => {
    [-3, -2, -1, 0, 1, 2, 3].any(down => {
      shape.grid.neighbor(cell, across, down) is some(near) and shape.is_solid(near)
    })
  })
}
