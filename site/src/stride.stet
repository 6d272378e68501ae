// Walking. The legs swing by bending the net, so even a stride can't part two lines that meet.
import math { tau }
import ./anatomy { Anatomy, Part }
import ./animal { Animal }
import ./geometry { point }
import ./growth { Warp }
import ./net { Knot, Net }
import ./reshape { reshape, toward }

// A net at each end of a stride, first with one set of legs forward and then with the other.
pub data Stride { forth: Net, back: Net }

pub fn Stride.of(animal: Animal) -> Stride {
  Stride {
    forth: reshape(animal.anatomy, animal.lattice, swings(animal.anatomy, 1.0)),
    back: reshape(animal.anatomy, animal.lattice, swings(animal.anatomy, -1.0)),
  }
}

fn swings(anatomy: Anatomy, side: F64) -> List<Warp> {
  anatomy.parts.map(part => Warp {
    axis: point(1.0, 0.0),
    along: 1.0,
    across: 1.0,
    turn: side * swing(part, anatomy.parts),
  })
}

// How far a part turns, in radians. Each leg goes the opposite way from the one before it.
fn swing(part: Part, parts: [Part]) -> F64 {
  match part.kind {
    :leg => {
      before = parts.count(other => other.kind == :leg and other.tip.x < part.tip.x)
      if before % 2 == 0 { 0.2 } else { -0.2 }
    }
    :tail => 0.12
    :snout => -0.07
    else => 0.0
  }
}

// The adult's stride, taken by the youngster that has this net. Shorter legs don't reach as far.
pub fn Stride.for_young(self, adult: Net, young: Net, youth: F64) -> Stride {
  share = 1.0 - 0.35 * youth
  Stride {
    forth: toward(young, moved(young, adult, @forth), share),
    back: toward(young, moved(young, adult, @back), share),
  }
}

// The knots of a net, each moved as that knot moves from one other net to another.
fn moved(net: Net, from: Net, to: Net) -> List<List<Knot>> {
  List.filled_by(net.rows() + 1, row => {
    List.filled_by(net.columns() + 1, column => {
      (knot, start, end) = (net.knots[row][column], from.knots[row][column], to.knots[row][column])
      Knot { x: knot.x + end.x - start.x, y: knot.y + end.y - start.y }
    })
  })
}

// The net after so many strides, for an animal whose net is `standing` when it's still.
pub fn Stride.after(self, standing: Net, strides: F64) -> Net {
  sway = (strides.floor_mod(1.0) * tau).sin()
  toward(standing, if sway > 0.0 { @forth.knots } else { @back.knots }, sway.abs())
}

// How high the body is lifted after so many strides, from 0 to 1. It rises once for each step.
pub fn bounce(strides: F64) -> F64 { (strides.floor_mod(1.0) * tau).sin().abs() }
