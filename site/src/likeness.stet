// A relative has no strokes of its own. It has the adult's, carried by its net.
import ./drawing { Dot, Ink, Stroke }
import ./lattice { Lattice }
import ./net { Knot, Net, Spot }

pub data Pinned { ink: Ink, pins: List<Knot> }
pub data Carried { ink: Ink, spots: List<Spot> }

pub fn pin_strokes(strokes: [Stroke], lattice: Lattice) -> List<Pinned> {
  claim result.size == strokes.size
  claim every i, stroke in strokes { result[i].ink == stroke.ink }

  // Each dot that was drawn gets a pin, in order, and a stroke's ends are its first and last pins.
  claim every i, stroke in strokes {
    lattice.passes_through(result[i].pins, stroke.dots.map(dot => dot.point()))
      and result[i].pins.first() == lattice.pin(stroke.dots[0].point())
      and result[i].pins.last() == lattice.pin(stroke.dots[stroke.dots.size - 1].point())
  }

  // Two strokes that share a dot share its pin.
  claim every i, first in strokes {
    every j, second in strokes {
      every dot in first.dots {
        pin = lattice.pin(dot.point())
        if second.dots.has(dot) { result[i].pins.has(pin) and result[j].pins.has(pin) }
      }
    }
  }

  strokes.map(stroke => Pinned { ink: stroke.ink, pins: lattice.pin_line(stroke.points()) })
}

pub fn carry_strokes(adult: [Pinned], net: Net) -> List<Carried> {
  // The relative has the same strokes in the same order, with the same ink and as many points.
  claim result.size == adult.size
  claim every i, stroke in adult {
    result[i].ink == stroke.ink and result[i].spots.size == stroke.pins.size
  }

  // Each point goes where the net takes it, just as the coat and the parts' borders do.
  claim every i, stroke in adult {
    every a, pin in stroke.pins { result[i].spots[a] == net.carry(pin) }
  }

  // Wherever two strokes share a point on the adult, or one comes back to itself, they still do.
  claim every i, first in adult {
    every j, second in adult {
      every a, pin in first.pins {
        every b, other in second.pins {
          if pin == other { result[i].spots[a] == result[j].spots[b] }
        }
      }
    }
  }

  // No point leaves the triangle of the net that it was drawn in.
  claim every i, stroke in adult {
    every a, pin in stroke.pins {
      every row in 0..net.rows() {
        every column in 0..net.columns() { net.keeps_in_cell(pin, result[i].spots[a], row, column) }
      }
    }
  }

  adult.map(stroke => Carried { ink: stroke.ink, spots: stroke.pins.map(pin => net.carry(pin)) })
}

// The whole way from the child's dots to a relative's spots: a dot that two strokes share is a spot
// that they share, in the triangle where it was drawn.
pub proof fn strokes_still_meet(
  strokes: [Stroke],
  lattice: Lattice,
  net: Net,
  i: Int,
  j: Int,
  dot: Dot,
) {
  require 0 <= i < strokes.size and strokes[i].dots.has(dot)
  require 0 <= j < strokes.size and strokes[j].dots.has(dot)
  claim if carry_strokes(pin_strokes(strokes, lattice), net) returns relative {
    any spot in relative[i].spots {
      relative[j].spots.has(spot) and every row in 0..net.rows() {
        every column in 0..net.columns() {
          net.keeps_in_cell(lattice.pin(dot.point()), spot, row, column)
        }
      }
    }
  }
}
