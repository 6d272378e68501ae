import ./beasts { Beast }
import ./examples { Example }
import ./sketches { animal_of, bear }

fn are_apart(a: Rect, b: Rect) -> Bool {
  a.right < b.left or b.right < a.left or a.bottom < b.top or b.bottom < a.top
}

test "each of the young is smaller than the one before, and only the smallest rides" {
  (animal, size) = (animal_of(each(Example.all).drawing()), each(BabySize.all))
  for count in 1..=most_young {
    family = Family.of(animal, count, 2.0, size: size)
    heights = [animal.anatomy.shape.bounds.height()]
      + family.young.map(one => one.bounds.height() * one.pose.scale)
    expect heights.size == count + 1 and heights.reversed().is_sorted()
    expect family.young[count - 1].pose == family.ride?.pose
  }
}

test "those on foot don't overlap the adult or each other, in a picture of any shape" {
  animal = animal_of(each(Example.anteater, Example.giraffe, Example.elephant).drawing())
  size = each(BabySize.all)
  for aspect in [0.4, 1.0, 2.0, 5.0] {
    family = Family.of(animal, most_young, aspect, size: size)
    standing =
      [animal.anatomy.shape.bounds] + family.young[..most_young - 1].map(one => one.placed_bounds())
    for i, a in standing {
      expect family.bounds.joined(a) == family.bounds
      expect standing[..i].all(b => are_apart(a, b))
    }
  }
}

test "the young follow behind in a wide picture, and stand in front in a tall one" {
  (anteater, elephant) =
    (animal_of(Example.anteater.drawing()), animal_of(Example.elephant.drawing()))
  expect Family.of(anteater, 3, 3.0).young[0].placed_bounds().right
    < anteater.anatomy.shape.bounds.left
  expect Family.of(elephant, 3, 3.0).young[0].placed_bounds().left
    > elephant.anatomy.shape.bounds.right
  expect Family.of(anteater, 3, 0.6).young[0].placed_bounds().top
    > anteater.anatomy.shape.bounds.bottom
}

test "a baby with nowhere to sit stands on the ground" {
  animal = animal_of(bear)
  (size, scale) = each((BabySize.usual, 0.4), (BabySize.big, 0.5), (BabySize.tiny, 0.3))
  family = Family.of(animal, 1, 2.0, size: size)
  expect family.ride is none and family.young[0].pose.scale.is_near(scale, 1e-9)
  expect family.young[0].placed_bounds().bottom.is_near(1000.0, 0.01)
  expect are_apart(family.young[0].placed_bounds(), animal.anatomy.shape.bounds)
}

// A baby's head is larger for its scale, and a Big one among five is nearest to its elder's size.
test "on any beast, the baby is the shortest and the narrowest, at every size" (beast: Beast) {
  set_time_limit(3m)
  animal = animal_of(beast.figure().drawing)
  for size in BabySize.all {
    [.., elder, baby] =
      Family.of(animal, most_young, 2.0, size: size).young else panic("there are five")
    expect baby.bounds.height() * baby.pose.scale < elder.bounds.height() * elder.pose.scale
    expect baby.bounds.width() * baby.pose.scale < elder.bounds.width() * elder.pose.scale
  }
}
