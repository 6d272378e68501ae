// A sheet of springs that settles into a shape. Each spring joins two neighboring knots, and wants
// the second to be at a certain offset from the first.
import ./geometry { Point, point }

const most_rounds = 400

// The sheet has settled when the forces in it are down to about this size.
const tolerance = 0.001

pub data Spring { from: Int, to: Int, wanted: Point, stiffness: F64 }

// The knots are numbered by rows, with `width` of them in each.
pub data Sheet { width: Size, knots: List<Point>, springs: List<Spring> }

// Moves the knots to where the springs are least strained, by the method of conjugate gradients.
// The border stays a rectangle, though its sides may move.
pub fn Sheet.settle(edit self) {
  var firmness = List.filled(@knots.size, 0.0)
  var forces = @pull(@knots)
  for spring in @springs {
    firmness[spring.from] += spring.stiffness
    firmness[spring.to] += spring.stiffness
    forces[spring.from] -= spring.wanted * spring.stiffness
    forces[spring.to] += spring.wanted * spring.stiffness
  }

  var direction = List.filled(@knots.size, point(0.0, 0.0))
  var last_strain = 1.0
  for _ in 0..most_rounds {
    @keep_border(edit forces)
    var moves = List.filled_by(forces.size, i => forces[i] / firmness[i])
    @keep_border(edit moves)
    strain = dot(forces, moves)
    if strain < tolerance * tolerance { break }

    for i, move in moves { direction[i] = move + direction[i] * (strain / last_strain) }
    last_strain = strain
    resistance = @pull(direction)
    distance = -strain / dot(direction, resistance)
    for i, step in direction {
      @knots[i] += step * distance
      forces[i] += resistance[i] * distance
    }
  }
}

// The force on each knot at these positions, if every spring wanted its two ends together.
fn Sheet.pull(self, positions: [Point]) -> List<Point> {
  var forces = List.filled(positions.size, point(0.0, 0.0))
  for spring in @springs {
    force = (positions[spring.to] - positions[spring.from]) * spring.stiffness
    forces[spring.from] += force
    forces[spring.to] -= force
  }

  forces
}

// Makes the knots along each side move outward together, as if they were threaded on a rod.
fn Sheet.keep_border(self, edit moves: List<Point>) {
  height = moves.size / @width
  for column in [0, @width - 1] {
    var total = 0.0
    for row in 0..height { total += moves[row * @width + column].x }
    for row in 0..height { moves[row * @width + column].x = total / F64(height) }
  }

  for row in [0, height - 1] {
    var total = 0.0
    for column in 0..@width { total += moves[row * @width + column].y }
    for column in 0..@width { moves[row * @width + column].y = total / F64(@width) }
  }
}

fn dot(a: [Point], b: [Point]) -> F64 {
  var total = 0.0
  for i, v in a { total += v.dot(b[i]) }
  total
}
