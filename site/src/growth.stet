// How each part of a baby differs from the adult's, before the whole animal is made smaller.
import ./anatomy { Anatomy, Kind, Part }
import ./geometry { Point, distance, mix, point }

// A change of shape. It scales by `along` in the direction of `axis`, and by `across` at right
// angles to that. A small `turn`, in radians, may be added.
pub data Warp { axis: Point, along: F64, across: F64, turn: F64 = 0.0 }

pub fn Warp.apply(self, v: Point) -> Point {
  lengthwise = @axis * v.dot(@axis)
  lengthwise * @along + (v - lengthwise) * @across + v.perpendicular() * @turn
}

const sideways = point(1.0, 0.0)
const downward = point(0.0, 1.0)

// A baby's legs lose this share of their height.
const leg_loss = 0.52

// A limb that's under this share of the tallest leg's height isn't one that the animal stands on.
const shortest_standing = 0.7

// One for each of the animal's parts.
pub fn baby_warps(anatomy: Anatomy) -> List<Warp> {
  claim result.size == anatomy.parts.size

  // Every leg is asked to lose over a third of its height, whatever the other legs are like.
  claim if anatomy.parts.all(part => part.kind != :leg or 1.0 <= height(part) <= 1e6) {
    every i, part in anatomy.parts {
      if part.kind == :leg {
        result[i].axis == downward and 0.47 <= result[i].along <= 0.64
      }
    }
  }

  // A head that's already as large as the body has less need to grow.
  head = mix(1.95, 1.35, (anatomy.head.radius / anatomy.body.radius - 0.3).clamp(0.0, 1.0))
  standing = standing_height(anatomy.parts.filter(part => part.kind == :leg).map(height))

  anatomy.parts.map(part => {
    axis = (part.tip - part.root).normalize() else sideways
    match part.kind {
      :body => Warp { axis: sideways, along: 0.76, across: 1.0 }
      :head => Warp { axis, along: head, across: head }
      :ear => Warp { axis, along: head * 0.8, across: head }
      :snout => Warp { axis, along: 0.66, across: head * 0.72 }
      :neck => Warp { axis, along: 0.42, across: 1.15 }
      :tail => Warp { axis, along: 0.55, across: 0.8 }
      :crest => Warp { axis, along: 0.65, across: 0.85 }
      :leg => Warp { axis: downward, along: leg_scale(height(part), standing), across: 1.05 }
    }
  })
}

fn height(leg: Part) -> F64 { leg.tip.y - leg.root.y }

// The height of the shortest leg that the animal stands on. An udder or a raised paw doesn't count.
fn standing_height(legs: [F64]) -> F64 {
  // No stub, however short, sets the measure for the tall legs.
  claim if legs.all(leg => 1.0 <= leg <= 1e6) {
    every leg in legs { shortest_standing * leg <= result <= 1e6 }
  }

  tallest = legs.max() else 0.0
  legs.filter(leg => leg >= shortest_standing * tallest).min() else tallest
}

// The standing legs all lose the same height, so that the feet stay level. A shorter limb can't
// spare that much, and loses the usual share of its own.
fn leg_scale(leg: F64, standing: F64) -> F64 {
  claim if 1.0 <= leg <= 1e6 and shortest_standing * leg <= standing <= 1e6 {
    0.47 <= result <= 0.64
  }

  1.0 - leg_loss * min(standing / leg, 1.0)
}
