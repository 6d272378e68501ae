// A wide gap in the outline looks just like the air behind a curled tail, or between two legs. So
// it's closed only if the animal needs that, for its head or for a body.
import ./gaps { Bridge }
import ./geometry { Point, Rect, distance, point }
import ./grid { Grid, sides }
import ./raster { Raster }
import ./spread { distances }

// A line is about this thick, in cells.
const line_cells = 2.0

// A space has to be this many times as wide as a gap, or the gap is just its open side.
const least_ratio = 1.2

// It takes this much where air is likelier than flesh.
const doubtful_ratio = 2.5

// A space that only bridges shut in. `gap` is the most doubtful of those that it needs.
type Hollow { cells: List<Int>, width: F64, gap: Bridge }

// Those of some bridges that shut in the head, if that has been tapped, and a body.
pub fn needed_bridges(bridges: [Bridge], raster: Raster, head: Point?) -> List<Bridge> {
  hollows = hollows_behind(bridges, raster)
  if hollows.is_empty() { return [] }

  for_head = hollows
    .filter(hollow => head is some(tap) and hollow.surrounds(tap, raster.grid))
    .flat_map(hollow => hollow.shut_by(bridges, raster))

  var bridged = copy raster
  bridged.add_bridges(for_head)
  thickness = bridged.thickness()
  body = likeliest_body(hollows, raster.grid, thickness) else return for_head

  // What's closed may be only an ear or a leg, and then it's far smaller than the body.
  has_body = 2 * largest_apart_from(head, raster.grid, thickness) >= body.cells.size
  if has_body { for_head } else { for_head + body.shut_by(bridges, raster) }
}

fn Hollow.is_wider_by(self, ratio: F64) -> Bool { @width >= ratio * @gap.length() }

// A bridge is more doubtful the longer it is, and if no line was heading across it.
fn doubt(bridge: Bridge) -> F64 {
  bridge.length() * (if bridge.is_onward { least_ratio } else { doubtful_ratio })
}

fn hollows_behind(bridges: [Bridge], raster: Raster) -> List<Hollow> {
  grid = raster.grid

  // Measuring widths takes a while, and most spaces are plainly too small.
  spaces =
    floods(bridges, raster).filter(((gap, cells)) => area_of(cells, grid).sqrt() > gap.length())
  if spaces.is_empty() { return [] }
  clearance = distances(grid, grid.cells_where(cell => raster.ink[cell] is not none))
  spaces
    .filter_map(((gap, cells)) => Hollow {
      cells,
      width: try width_of(cells, grid, clearance),
      gap,
    })
    .filter(hollow => hollow.is_wider_by(least_ratio))
}

// Floods the paper from outside, and takes the bridges away one by one, the most doubtful first.
// This gives each bridge, and the cells that flood when it goes.
fn floods(bridges: [Bridge], raster: Raster) -> List<(Bridge, List<Int>)> {
  if bridges.is_empty() { return [] }
  grid = raster.grid
  var walls = raster.ink.map(p => if p is none { 0 } else { 1 })
  for bridge in bridges {
    for cell in cells_of(bridge, grid) { walls[cell] += 1 }
  }

  var is_dry = walls.map(count => count == 0)
  _ = grid.take_region(0, edit is_dry)
  var flooded = List<(Bridge, List<Int>)>()
  for gap in bridges.sorted_by(bridge => -doubt(bridge)) {
    var cells = List<Int>()
    for cell in cells_of(gap, grid) {
      walls[cell] -= 1
      if walls[cell] > 0 { continue }
      is_dry[cell] = true
      if beside(cell, grid).any(near => walls[near] == 0 and not is_dry[near]) {
        cells += grid.take_region(cell, edit is_dry)
      }
    }

    flooded.push((gap, cells))
  }

  flooded
}

// An eye or a spot is in the way of the largest circle that fits, so the average width counts too.
fn width_of(cells: [Int], grid: Grid, clearance: [F64]) -> F64? {
  length = (try Rect.around(cells.map(cell => grid.center(cell)))).longest_side() + grid.cell_size
  radius = try cells.map(cell => clearance[cell]).max()
  max(2.0 * radius, area_of(cells, grid) / length)
}

// The tap may be on an eye that's in the hollow, or on the line round it.
fn Hollow.surrounds(self, tap: Point, grid: Grid) -> Bool {
  reach = line_cells * grid.cell_size
  sides.all(((across, down)) => {
    way = point(F64(across), F64(down))
    @cells.any(cell => {
      offset = grid.center(cell) - tap
      offset.dot(way) >= -reach and offset.cross(way).abs() <= reach
    })
  })
}

fn Hollow.shut_by(self, bridges: [Bridge], raster: Raster) -> List<Bridge> {
  (grid, inside) = (raster.grid, Set.of(@cells))
  bridges.filter(bridge => {
    doubt(bridge) <= doubt(@gap)
      and cells_of(bridge, grid)
        .any(cell => raster.ink[cell] is none and beside(cell, grid).any(near => inside.has(near)))
  })
}

// The open hollow that's largest for its gap.
fn likeliest_body(hollows: [Hollow], grid: Grid, thickness: [F64]) -> Hollow? {
  thickest = thickness.max() else 0.0
  hollows
    .filter(it => it.cells.any(cell => thickness[cell] == 0.0))
    .filter(it => it.looks_like_flesh(grid, thickest) or it.is_wider_by(doubtful_ratio))
    .max_by(it => area_of(it.cells, grid) - doubtful_area(it.gap))
}

// A stick animal has no closed body, but the air round its limbs mustn't become one. That has no
// line heading across its gap, or is under half as wide as the head, or is at one end. `thickest`
// is the radius of the fattest part that's closed, which for a stick animal is its head.
fn Hollow.looks_like_flesh(self, grid: Grid, thickest: F64) -> Bool {
  @gap.is_onward and @width >= thickest and @cells.any(cell => is_in_middle_third(cell, grid))
}

fn is_in_middle_third(cell: Int, grid: Grid) -> Bool {
  grid.columns <= 3 * grid.column_of(cell) < 2 * grid.columns
}

// Doubt is a length, so it's squared to be weighed against an area. It's about as much air as could
// lie behind such a gap, and only the rest of a hollow counts in its favor.
fn doubtful_area(gap: Bridge) -> F64 { doubt(gap) * doubt(gap) }

// How many cells the largest closed patch has, without the largest circle that fits round the tap.
fn largest_apart_from(head: Point?, grid: Grid, thickness: [F64]) -> Int {
  line = line_cells * grid.cell_size
  middle = grid
    .cells_where(cell => {
      head is some(tap) and distance(grid.center(cell), tap) <= thickness[cell] + line
    })
    .max_by(cell => thickness[cell])
  patches = grid.regions(cell => {
    thickness[cell] > line
      and not (middle is some(it) and distance(grid.center(cell), grid.center(it)) <= thickness[it])
  })

  patches.map(cells => cells.size).max() else 0
}

fn area_of(cells: [Int], grid: Grid) -> F64 { F64(cells.size) * grid.cell_size * grid.cell_size }

fn cells_of(bridge: Bridge, grid: Grid) -> List<Int> {
  grid.cells_along(bridge.from, bridge.to).map(((cell, _)) => cell)
}

fn beside(cell: Int, grid: Grid) -> List<Int> {
  sides.filter_map(((across, down)) => grid.neighbor(cell, across, down))
}
