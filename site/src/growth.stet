// How each part of a baby differs from the adult's, before the whole animal is made smaller.
import ./anatomy { Anatomy, Kind, Part }
import ./geometry { Point, distance, mix, point }

// A stretch by `along` in the direction of `axis`, and by `across` at right angles to that. A small
// `turn`, in radians, may be added.
pub data Stretch { axis: Point, along: F64, across: F64, turn: F64 = 0.0 }

pub fn Stretch.apply(self, v: Point) -> Point {
  lengthwise = @axis * v.dot(@axis)
  lengthwise * @along + (v - lengthwise) * @across + v.perpendicular() * @turn
}

const sideways = point(1.0, 0.0)
const downward = point(0.0, 1.0)

// A baby's legs lose this share of their height.
const leg_loss = 0.52

// One for each of the animal's parts.
pub fn baby_stretches(anatomy: Anatomy) -> List<Stretch> {
  // A head that's already as large as the body has less need to grow.
  head = mix(1.95, 1.35, (anatomy.head.radius / anatomy.body.radius - 0.3).clamp(0.0, 1.0))
  shortest_leg = anatomy.parts.filter(part => part.kind == :leg).map(height).min() else 0.0

  anatomy.parts.map(part => {
    axis = (part.tip - part.root).normalize() else sideways
    match part.kind {
      :body => Stretch { axis: sideways, along: 0.76, across: 1.0 }
      :head => Stretch { axis, along: head, across: head }
      :ear => Stretch { axis, along: head * 0.8, across: head }
      :snout => Stretch { axis, along: 0.66, across: head * 0.72 }
      :neck => Stretch { axis, along: 0.42, across: 1.15 }
      :tail => Stretch { axis, along: 0.55, across: 0.8 }
      :crest => Stretch { axis, along: 0.65, across: 0.85 }
      // Every leg loses the same height, so that the feet stay level.
      :leg => Stretch {
        axis: downward,
        along: 1.0 - leg_loss * shortest_leg / height(part),
        across: 1.05,
      }
    }
  })
}

fn height(leg: Part) -> F64 { leg.tip.y - leg.root.y }
