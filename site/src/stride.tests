import ./examples { Example }
import ./geometry { distance }
import ./sketches { animal_of }

test "neighboring feet swing opposite ways, and the back stays under the baby" {
  animal = animal_of(each(Example.giraffe, Example.cat).drawing())
  stride = Stride.of(animal)
  feet = animal.anatomy.parts
    .filter(part => part.kind == :leg)
    .map(leg => leg.tip)
    .sorted_by(foot => foot.x)
  back = animal.anatomy.body.center - point(0.0, animal.anatomy.body.radius)
  for (strides, first_foot) in [(0.25, -1.0), (0.75, 1.0)] {
    net = stride.after(animal.adult, strides)
    ways = feet.map(foot => (animal.lattice.carry(net, foot).x - foot.x).sign())
    expect ways == [first_foot, -first_foot, first_foot, -first_foot]
    expect distance(animal.lattice.carry(net, back), back) < 8.0
  }
}

test "a walk starts from standing, and the baby takes steps too" {
  animal = animal_of(Example.dinosaur.drawing())
  stride = Stride.of(animal).for_young(animal.adult, animal.baby, 1.0)
  expect stride.after(animal.baby, 0.0) == animal.baby
  expect stride.after(animal.baby, 0.25) != animal.baby
}
