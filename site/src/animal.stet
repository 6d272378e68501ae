// An animal at every age. Youth runs from 0 for the adult to 1 for the baby.
import ./anatomy { Anatomy, body_part }
import ./borders { borders_of }
import ./geometry { Point, Rect, point }
import ./growth { baby_warps }
import ./lattice { Lattice }
import ./net { Knot, Net }
import ./reshape { lattice_over, reshape, toward }

pub data Animal {
  anatomy: Anatomy,
  lattice: Lattice,
  adult: Net,
  baby: Net,
  // The borders of the adult's coat.
  coat: List<List<Knot>>,
  // The lines that have no coat inside them, such as stick legs.
  sticks: List<List<Knot>>,
}

pub fn Animal.of(take anatomy: Anatomy) -> Animal {
  lattice = lattice_over(anatomy.shape.bounds)
  baby = reshape(anatomy, lattice, baby_warps(anatomy))
  coat = borders_of(anatomy.shape).map(border => lattice.pin_line(border))
  sticks = anatomy.shape.sticks().map(stick => lattice.pin_line(stick))
  Animal { anatomy, lattice, adult: lattice.at_rest(), baby, coat, sticks }
}

pub fn Animal.net_at(self, youth: F64) -> Net { toward(@adult, @baby.knots, youth) }

pub fn Animal.bounds(self, net: Net) -> Rect { @bounds_of(@coat.flatten(), net) }

pub fn Animal.body_bounds(self, net: Net) -> Rect {
  shape = @anatomy.shape
  cells =
    shape.grid.cells_where(cell => shape.is_solid(cell) and @anatomy.part_of[cell] == body_part)
  points = cells.map(cell => shape.grid.center(cell)) + [@anatomy.body.center]
  @bounds_of(points.map(p => @lattice.pin(p)), net)
}

pub fn Animal.underside(self, net: Net) -> List<Point> {
  @anatomy.underside.map(p => @lattice.carry(net, p))
}

// The middle of the underside of the body, which is what a rider sits on.
pub fn Animal.belly(self, net: Net) -> Point {
  (underside, middle) = (@underside(net), @body_bounds(net).center().x)
  point(middle, underside.min_by(p => (p.x - middle).abs())?.y else panic("it has an underside"))
}

fn Animal.bounds_of(self, pins: [Knot], net: Net) -> Rect {
  Rect.around(pins.map(pin => @lattice.point(net.carry(pin)))) else panic("an animal has a body")
}
