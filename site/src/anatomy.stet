// Divides an animal into its parts. The head and the body are thick, and each thin piece that
// sticks out from them is named by where it's joined on and which way it points.
import ./core { Circle, Core }
import ./geometry { Point, mean, point }
import ./grid { Grid }
import ./silhouette { Silhouette }
import ./spread { Spread, spread }

// A piece is a limb if it sticks out by this share of the radius of what it's joined to.
const shortest_limb = 0.3

// Crossing empty paper costs this many times as much as going through the animal.
const air_toll = 8

// The rump is the rear end of the body, for this share of the body's radius.
const rump_length = 0.5

// A body that's this many times as long as its radius is slender, as a snake is.
const slender_length = 14.0

// A crest is anything else on the body, such as a spike, a fin or a wing.
pub type Kind = body | head | neck | snout | ear | leg | tail | crest

// A limb is joined on at its root. The head and the body have their centers for both ends.
pub data Part { kind: Kind, root: Point, tip: Point }

pub const body_part = 0
pub const head_part = 1

pub data Anatomy {
  shape: Silhouette,
  head: Circle,
  body: Circle,
  // Whether its body is a stick, or nearly as thin as one.
  is_slender: Bool,
  // What the animal lies on when it rides, from left to right. A round body has just one point.
  underside: List<Point>,
  parts: List<Part>,
  // The number of each cell's part. A cell outside the animal has the nearest part's.
  part_of: List<Int>,
}

// It's none if the tap missed the animal.
pub fn Anatomy.find(take shape: Silhouette, tap: Point) -> Anatomy? {
  core = with_legged_lumps(try Core.find(shape, tap), shape)
  grid = shape.grid
  limbs = find_limbs(shape, core)
  tails = hanging_tails(limbs, core, grid)

  var seeds = List.filled_by(grid.count(), cell => core_part(core, shape, cell))
  var parts: List<Part> = [
    Part { kind: :body, root: core.body.center, tip: core.body.center },
    Part { kind: :head, root: core.head.center, tip: core.head.center },
  ]
  for limb in limbs {
    for cell in limb.cells { seeds[cell] = parts.size }
    kind = if tails.has(limb) { Kind.tail } else { kind_of(limb, core, grid) }
    parts.push(Part { kind, root: limb.root, tip: limb.tip })
  }

  nearest = spread_through(shape, grid.cells_where(cell => seeds[cell] is not none)).source
  part_of = nearest.map(cell => seeds[cell] else panic("every source is a seed"))
  line = lower_edge(core, grid)
  is_slender = core.is_stick or F64(line.size) * grid.cell_size > slender_length * core.body.radius

  // A round body sits astride, so it sinks in a little.
  sunk = core.body.center + point(0.0, core.body.radius * 0.85)
  underside: List<Point> = if is_slender { between_legs(line, parts, grid) } else { [sunk] }
  Anatomy { shape, head: core.head, body: core.body, is_slender, underside, parts, part_of }
}

// The lowest point of the body in each column that it's in.
fn lower_edge(core: Core, grid: Grid) -> List<Point> {
  List
    .filled_by(grid.columns, column => body_in(column, core, grid).last())
    .filter_map(cell => grid.center(try cell))
}

// A stick's line may run on into a tail or a neck. If little of it is between legs, it all counts.
fn between_legs(line: [Point], parts: [Part], grid: Grid) -> List<Point> {
  // A steep neck may pass for a leg, but doesn't reach below the line. The very top of a leg counts
  // as body, so the line dips there.
  legs = parts.filter(part => part.kind == :leg and line.all(p => p.y < part.tip.y))
  hips = legs.map(leg => leg.root.x)
  between = line.filter(p => {
    hips.any(x => x < p.x)
      and hips.any(x => x > p.x)
      and hips.all(x => (x - p.x).abs() > 3.0 * grid.cell_size)
  })

  if 4 * between.size < line.size { line.list() } else { between }
}

// The body's cells in one column of the grid, from the top down.
fn body_in(column: Int, core: Core, grid: Grid) -> List<Int> {
  grid.cells_in(column).filter(cell => core.is_body[cell])
}

pub fn Anatomy.kind_at(self, p: Point) -> Kind { @parts[@part_of[@shape.grid.cell_at(p)]].kind }

// A head that's only lines is mostly air, which has to grow with it as if it were flesh.
pub fn Anatomy.is_firm(self, cell: Int) -> Bool {
  @shape.is_solid(cell) or @head.has(@shape.grid.center(cell))
}

// This is 1 if the animal faces right, and -1 if it faces left.
pub fn Anatomy.facing(self) -> F64 { facing(@head, @body) }

fn facing(head: Circle, body: Circle) -> F64 {
  if head.center.x < body.center.x { -1.0 } else { 1.0 }
}

// An ant's body is several lumps. A bushy tail may be as thick, but the animal doesn't stand on it.
fn with_legged_lumps(take core: Core, shape: Silhouette) -> Core {
  lumps = core.other_lumps(shape)
  for is_lump in lumps {
    is_body = List.filled_by(is_lump.size, cell => is_lump[cell] or core.is_body[cell])
    larger = Core { ..core, is_body }
    has_leg = find_limbs(shape, larger).any(limb => {
      is_lump[shape.grid.cell_at(limb.root)]
        and kind_of(limb, larger, shape.grid) == :leg
        and limb.nears_ground(shape.bounds.bottom)
    })

    if has_leg { core = larger }
  }

  core
}

fn core_part(core: Core, shape: Silhouette, cell: Int) -> Int? {
  if core.head.has(shape.grid.center(cell)) { return head_part }
  if core.is_body[cell] and shape.is_solid(cell) { body_part } else { none }
}

fn spread_through(shape: Silhouette, sources: [Int]) -> Spread {
  spread(shape.grid, sources, _ => 0.0, cell => if shape.is_solid(cell) { 1 } else { air_toll })
}

type Joint = head | body | both

type Limb { cells: List<Int>, root: Point, tip: Point, joint: Joint }

fn find_limbs(shape: Silhouette, core: Core) -> List<Limb> {
  grid = shape.grid
  depth = spread_through(shape, grid.cells_where(cell => core_part(core, shape, cell) is not none))
  is_off_head = depth.source.map(cell => core.head.has(grid.center(cell)))
  pieces = grid.regions(cell => {
    radius = if is_off_head[cell] { core.head.radius } else { core.body.radius }
    shape.is_solid(cell)
      and depth.distance[cell] > max(shortest_limb * radius, 2.0 * grid.cell_size)
  })

  // A piece of a few cells is only a corner, unless it's the end of a stick.
  pieces
    .filter(cells => cells.size >= 4 or cells.all(cell => shape.is_bare_line(cell)))
    .map(cells => limb_of(cells, grid, depth, is_off_head))
}

// The root and the tip are the middles of the shallowest and the deepest eighths of a limb. It's
// joined to both the head and the body if an eighth or more of it is nearer to each.
fn limb_of(cells: [Int], grid: Grid, depth: Spread, is_off_head: [Bool]) -> Limb {
  by_depth = cells.sorted_by(cell => depth.distance[cell])
  base = by_depth.first_items(cells.size / 8 + 1).map(cell => depth.source[cell])
  off_head = cells.count(cell => is_off_head[cell])
  joint = if off_head * 8 < cells.size {
    Joint.body
  } else if off_head * 8 > cells.size * 7 {
    :head
  } else {
    :both
  }

  Limb {
    cells: cells.list(),
    root: middle_of(base, grid),
    tip: middle_of(by_depth.last_items(base.size), grid),
    joint,
  }
}

fn middle_of(cells: [Int], grid: Grid) -> Point { mean(cells.map(cell => grid.center(cell))) }

fn kind_of(limb: Limb, core: Core, grid: Grid) -> Kind {
  match limb.joint {
    :head => kind_on_head(limb, core)
    :body => kind_on_body(limb, core, grid)

    // A front leg may be as near to the head as to the body, but it hangs below them both.
    :both => {
      is_lowest = [core.head, core.body].all(it => limb.tip.y > it.center.y + it.radius)
      if is_lowest and limb.points_down() { :leg } else { :neck }
    }
  }
}

// A snout points forward or down, and an ear up or back.
fn kind_on_head(limb: Limb, core: Core) -> Kind {
  out = (limb.tip - core.head.center).normalize_or_zero()
  if out.y > -0.5 and out.x * facing(core.head, core.body) > -0.3 { :snout } else { :ear }
}

// A leg hangs from the underside. A tail is at the rear, and one that's on top has to point back.
fn kind_on_body(limb: Limb, core: Core, grid: Grid) -> Kind {
  forward = facing(core.head, core.body)
  joint = (limb.root - core.body.center) / core.body.radius

  // At the high end of a sloping body, the underside may be above the center.
  below_middle = (limb.root.y - middle_level(limb.root.x, core, grid)) / core.body.radius
  if max(joint.y, below_middle) > 0.3 and limb.points_down() { return :leg }

  points_back = limb.direction().x * forward < -0.5
  if joint.x * forward < -0.6 and (joint.y > -0.6 or points_back) { :tail } else { :crest }
}

// Taken by itself, a tail that hangs from the rump may look like a leg. But it's behind the hind
// legs, and ends well above their feet. The front feet are no guide, since the body may slope.
fn hanging_tails(limbs: [Limb], core: Core, grid: Grid) -> List<Limb> {
  forward = facing(core.head, core.body)
  body = grid.cells_where(cell => core.is_body[cell]).map(cell => grid.center(cell).x * forward)
  (some(rear), some(front)) = (body.min(), body.max()) else panic("the body has a cell")
  in_rear_half = limbs.filter(limb => limb.root.x * forward < (rear + front) / 2.0)
  hind_legs = in_rear_half.filter(limb => kind_of(limb, core, grid) == :leg)
  lowest = hind_legs.max_by(leg => leg.tip.y) else return []

  rump_end = min(rear + rump_length * core.body.radius, lowest.root.x * forward)
  well_above_feet = lowest.tip.mix(lowest.root, 1.0 / 3.0).y
  in_rear_half.filter(limb => {
    limb.joint == :body
      and limb.points_down()
      and limb.root.x * forward < rump_end
      and limb.tip.y < well_above_feet
  })
}

// Halfway between the back and the belly, at this place along the body.
fn middle_level(x: F64, core: Core, grid: Grid) -> F64 {
  cells = body_in(grid.column_at(x), core, grid)
  if cells.is_empty() { core.body.center.y } else { middle_of(cells, grid).y }
}

fn Limb.direction(self) -> Point { (@tip - @root).normalize_or_zero() }

fn Limb.points_down(self) -> Bool { @direction().y > 0.6 }

fn Limb.nears_ground(self, ground: F64) -> Bool { @tip.y - @root.y > 0.7 * (ground - @root.y) }
