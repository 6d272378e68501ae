// The young step out of the adult, growing younger as they go, and then the baby climbs up.
import ./animal { Animal }
import ./family { Family, Youngster }
import ./geometry { Point, point }
import ./pose { Pose }
import ./ride { Ride }

// These are in seconds.
const stepping_out = 1.1
const between_steps = 0.18
const each_hop = 0.42

const hops = 3

pub const arrival_seconds = 3.3

// How one of the young looks at some moment.
pub data Look { youth: F64, pose: Pose }

// The youngster at position `index` in the family, so many seconds after the head was tapped.
pub fn arriving(animal: Animal, family: Family, index: Int, seconds: F64) -> Look {
  one = family.young[index]
  way = way_of(animal, family, index)
  since = seconds - F64(index) * between_steps
  if since < stepping_out {
    share = eased(since / stepping_out)
    return Look {
      youth: one.youth * share,
      pose: Pose.unmoved(one.pose.anchor).toward(way[0], share),
    }
  }

  hopped = (since - stepping_out) / each_hop
  done = hopped.floor().to_int_clamped(0, way.size - 1)
  next = way.get(done + 1) else return Look { youth: one.youth, pose: one.pose }
  share = hopped - F64(done)
  Look { youth: one.youth, pose: hopping(way[done].toward(next, share), one, share) }
}

// Lifts a pose as it would be `share` of the way through a hop.
pub fn hopping(pose: Pose, one: Youngster, share: F64) -> Pose {
  height = 0.45 * one.bounds.height() * pose.scale
  pose.lifted(4.0 * share * (1.0 - share) * height)
}

// Starts and ends gently, as `share` goes from 0 to 1.
pub fn eased(share: F64) -> F64 {
  t = share.clamp(0.0, 1.0)
  t * t * (3.0 - 2.0 * t)
}

// The places where a youngster lands, of which the last is its own.
fn way_of(animal: Animal, family: Family, index: Int) -> List<Pose> {
  one = family.young[index]
  if index < family.young.size - 1 { return [one.pose] }
  climb(animal, one, family.ride else return [one.pose])
}

// From the ground behind the adult, up its tail or its rump, and along to the seat.
fn climb(animal: Animal, baby: Youngster, ride: Ride) -> List<Pose> {
  adult = animal.anatomy.shape.bounds
  rear = adult.center().x - animal.anatomy.facing() * adult.width() / 2.0
  legs = (baby.bounds.bottom - ride.pose.anchor.y) * ride.pose.scale
  var way: List<Pose> = [
    Pose { ..ride.pose, position: point(rear, adult.bottom - legs), degrees: 0.0 },
  ]
  for hop in 1..hops {
    x = rear + (ride.pose.position.x - rear) * (F64(hop) - 0.4) / F64(hops - 1) * 0.8
    position = top_edge(animal, x) else ride.pose.position
    way.push(Pose { ..ride.pose, position, degrees: -animal.anatomy.facing() * 28.0 / F64(hop) })
  }

  way + [ride.pose]
}

fn top_edge(animal: Animal, x: F64) -> Point? {
  shape = animal.anatomy.shape
  cells = shape.grid.cells_in(shape.grid.column_at(x))
  shape.grid.center(try cells.first_where(cell => shape.is_solid(cell)))
}
