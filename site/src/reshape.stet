// Works out a net in which each part of the animal has been warped in its own way. The animal is
// stiff and the air round it is soft, so it's the air that gives where two parts disagree.
import ./anatomy { Anatomy }
import ./geometry { Point, Rect, point }
import ./growth { Warp }
import ./lattice { Lattice, knot_near }
import ./net { Knot, Net, steps }
import ./springs { Sheet, Spring }

const cells_along_longest_side = 44.0
const margin_cells = 4

const air_stiffness = 0.01

// A cell that's squeezed to less than this share of its area is stiffened, so that it pushes back.
const tightest_squeeze = 0.16
const most_stiffenings = 10

pub fn lattice_over(bounds: Rect) -> Lattice {
  // This covers every drawing that has a body, so each of those is pinned where it was drawn.
  claim if -10_000.0 <= bounds.left <= bounds.right <= 10_000.0
      and -10_000.0 <= bounds.top <= bounds.bottom <= 10_000.0
      and bounds.longest_side() >= 27.0 {
    result.suits_a_drawing()
  }

  spacing = bounds.longest_side() / cells_along_longest_side
  Lattice {
    origin: point(bounds.left, bounds.top) - F64(margin_cells) * spacing,
    spacing,
    columns: (bounds.width() / spacing).ceil().to_int_clamped(1) + 2 * margin_cells,
    rows: (bounds.height() / spacing).ceil().to_int_clamped(1) + 2 * margin_cells,
  }
}

// `warps` has one for each of the animal's parts.
pub fn reshape(anatomy: Anatomy, lattice: Lattice, warps: [Warp]) -> Net {
  var sheet = sheet_over(anatomy, lattice, warps)
  for _ in 0..most_stiffenings {
    sheet.settle()
    is_squeezed = squeezed_knots(sheet)
    if not is_squeezed.has(true) { break }
    for edit spring in sheet.springs {
      if is_squeezed[spring.from] and is_squeezed[spring.to] { spring.stiffness *= 3.0 }
    }
  }

  toward(
    lattice.at_rest(),
    sheet.knots.chunks(sheet.width).list().map(row => row.map(knot_near)),
    1.0,
  )
}

// The net that's `share` of the way from one net to some other knots. If that would fold it, it
// goes only as far as it safely can.
pub fn toward(from: Net, to: [List<Knot>], share: F64) -> Net {
  var safe_share = share
  while safe_share.abs() > 0.02 {
    knots = List.filled_by(to.size, row => {
      List.filled_by(to[row].size, column => {
        knot_near(in_cells(from.knots[row][column]).mix(in_cells(to[row][column]), safe_share))
      })
    })

    if Net.of(knots) is some(net) { return net }
    safe_share *= 0.9
  }

  from
}

fn in_cells(knot: Knot) -> Point { point(F64(knot.x), F64(knot.y)) / F64(steps) }

fn sheet_over(anatomy: Anatomy, lattice: Lattice, warps: [Warp]) -> Sheet {
  width = lattice.columns + 1
  knots = lattice.at_rest().knots.flatten().map(in_cells)
  var springs = List<Spring>()
  for from in 0..knots.size {
    for to in [from + 1, from + width] {
      if to >= knots.size or to == from + 1 and to % width == 0 { continue }
      start = lattice.origin + knots[from] * lattice.spacing
      (wanted, stiffness) = feel(anatomy, warps, start, knots[to] - knots[from], lattice.spacing)
      springs.push(Spring { from, to, wanted, stiffness })
    }
  }

  Sheet { width, knots, springs }
}

// What a spring wants and how stiff it is, going by the flesh and the air that lie round it.
fn feel(anatomy: Anatomy, warps: [Warp], start: Point, edge: Point, spacing: F64) -> (Point, F64) {
  var wanted = point(0.0, 0.0), stiffness = 0.0

  // The net's cells are over four of the grid's wide, so with four samples across one, a stick
  // could lie between two of them and be taken for air.
  for along in [0.125, 0.375, 0.625, 0.875] {
    for aside in [-0.4, -0.2, 0.0, 0.2, 0.4] {
      cell =
        anatomy.shape.grid.cell_at(start + (edge * along + edge.perpendicular() * aside) * spacing)
      weight = if anatomy.is_firm(cell) { 1.0 } else { air_stiffness }
      wanted += warps[anatomy.part_of[cell]].apply(edge) * weight
      stiffness += weight
    }
  }

  (wanted / stiffness, stiffness / 20.0)
}

// Marks the corners of each cell that has a triangle which is folded, or nearly so.
fn squeezed_knots(sheet: Sheet) -> List<Bool> {
  var is_squeezed = List.filled(sheet.knots.size, false)
  for first in 0..sheet.knots.size - sheet.width {
    if (first + 1) % sheet.width == 0 { continue }
    corners = [first, first + 1, first + sheet.width, first + sheet.width + 1]
    [a, b, c, d] = corners.map(corner => sheet.knots[corner]) else panic("a cell has four corners")
    if min((b - a).cross(c - a), (c - d).cross(b - d)) < tightest_squeeze {
      for corner in corners { is_squeezed[corner] = true }
    }
  }

  is_squeezed
}
