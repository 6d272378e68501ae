// A relative has no strokes of its own. It has the adult's, carried by its net.
import ./drawing { Ink, Stroke }
import ./lattice { Lattice }
import ./net { Knot, Net, Spot }

pub data Pinned { ink: Ink, pins: List<Knot> }
pub data Carried { ink: Ink, spots: List<Spot> }

pub fn pin_strokes(strokes: [Stroke], lattice: Lattice) -> List<Pinned> {
  claim result.size == strokes.size
  claim every i, stroke in strokes { result[i].ink == stroke.ink }

  strokes.map(stroke => Pinned { ink: stroke.ink, pins: lattice.pin_line(stroke.points()) })
}

pub fn carry_strokes(adult: [Pinned], net: Net) -> List<Carried> {
  // The relative has the same strokes in the same order, with the same ink and as many points.
  claim result.size == adult.size
  claim every i, stroke in adult {
    result[i].ink == stroke.ink and result[i].spots.size == stroke.pins.size
  }

  // Wherever two strokes share a point on the adult, or one comes back to itself, they still do.
  claim every i, first in adult {
    every j, second in adult {
      every a, pin in first.pins {
        every b, other in second.pins {
          if pin == other { result[i].spots[a] == result[j].spots[b] }
        }
      }
    }
  }

  // No point leaves the triangle of the net that it was drawn in.
  claim every i, stroke in adult {
    every a, pin in stroke.pins {
      every row in 0..net.rows() {
        every column in 0..net.columns() { net.keeps_in_cell(pin, result[i].spots[a], row, column) }
      }
    }
  }

  adult.map(stroke => Carried { ink: stroke.ink, spots: stroke.pins.map(pin => net.carry(pin)) })
}
