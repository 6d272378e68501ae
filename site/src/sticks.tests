// Animals whose body is a single line.
import ./animal { Animal }
import ./baby_size { BabySize }
import ./drawing { Stroke }
import ./geometry { Point, point, points_along }
import ./ride { Ride }
import ./sketches { anatomy_of, oval, tapped_at, through }

// How far the lowest point of the baby's spine is below a level one at y = 600, between two places.
fn sag_of(animal: Animal, size: BabySize, hind: F64, front: F64) -> F64 {
  ride = Ride.sized(animal, size) else panic("there's no seat")
  spine = points_along([point(hind, 600.0), point(front, 600.0)], 10.0)
  spine.map(p => ride.pose.place(animal.lattice.carry(animal.baby, p)).y - 600.0).max() else 0.0
}

fn legs_at(places: [Int]) -> List<Stroke> { places.map(x => through([(x, 600), (x, 1000)])) }

test "a stick animal's baby lies on its spine" {
  tail = each(List<Stroke>(), [through([(500, 600), (150, 420)])])
  lines = [oval(1450.0, 520.0, 130.0, 130.0), through([(500, 600), (1350, 600)])]
    + legs_at([550, 700, 1100, 1250])
  animal = Animal.of(anatomy_of(tapped_at(lines + tail, point(1450.0, 520.0))))
  expect sag_of(animal, each(BabySize.all), 550.0, 1250.0).abs() <= 14.0
}
