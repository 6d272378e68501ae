import ./baby_size { BabySize }
import ./examples { Example }
import ./family { most_young }
import ./geometry { distance }
import ./sketches { animal_of }

test "the young start as copies of the adult, and end in their places" {
  animal = animal_of(each(Example.anteater, Example.elephant).drawing())
  family = Family.of(animal, each(1, most_young), 2.0, size: each(BabySize.all))
  for i, one in family.young {
    start = arriving(animal, family, i, 0.0)
    expect start.youth == 0.0
      and distance(start.pose.place(point(5.0, 7.0)), point(5.0, 7.0)) < 0.001
    expect arriving(animal, family, i, arrival_seconds) == Look { youth: one.youth, pose: one.pose }
  }
}

test "the baby touches the ground behind the adult before it climbs, and never jumps" {
  animal = animal_of(Example.anteater.drawing())
  family = Family.of(animal, 1, 2.0)
  landed = arriving(animal, family, 0, stepping_out).pose.place_rect(family.young[0].bounds)
  expect landed.bottom.is_near(animal.anatomy.shape.bounds.bottom, 1.0) and landed.left < 60.0

  places =
    List.filled_by(200, frame => arriving(animal, family, 0, F64(frame) / 60.0).pose.position)
  for i in 1..places.size { expect distance(places[i - 1], places[i]) < 60.0 }
}
