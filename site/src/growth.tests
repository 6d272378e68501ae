// The young are measured along the lines that were drawn, whatever the page took those to be.
import ./animal { Animal }
import ./beasts { Beast, Figure, Limb }
import ./net { Net }
import ./sketches { animal_of }

// The square root of the area that a closed line has on the relative with this net.
fn girth(ring: [Point], animal: Animal, net: Net) -> F64 {
  points = ring.map(p => animal.lattice.carry(net, p))
  (List.filled_by(points.size - 1, i => points[i].cross(points[i + 1])).sum().abs() / 2.0).sqrt()
}

fn reach(limb: Limb, animal: Animal, net: Net) -> F64 {
  distance(animal.lattice.carry(net, limb.root), animal.lattice.carry(net, limb.tip))
}

// The head and the legs are measured against the body, and the snout against the head.
data Proportions { head: F64, snout: F64, legs: List<F64> }

fn Proportions.of(figure: Figure, animal: Animal, net: Net) -> Proportions {
  (body, head) = (girth(figure.body, animal, net), girth(figure.head, animal, net))
  Proportions {
    head: head / body,
    snout: reach(figure.snout, animal, net) / head,
    legs: figure.legs.map(leg => reach(leg, animal, net) / body),
  }
}

fn Proportions.beside(self, elder: Proportions) -> Proportions {
  Proportions {
    head: @head / elder.head,
    snout: @snout / elder.snout,
    legs: List.filled_by(@legs.size, i => @legs[i] / elder.legs[i]),
  }
}

fn baby_beside_adult(figure: Figure) -> Proportions {
  animal = animal_of(figure.drawing)
  Proportions.of(figure, animal, animal.baby).beside(Proportions.of(figure, animal, animal.adult))
}

// This beast has an oval body 760 by 380, and four stick legs that are about 290 long.
test "one short limb doesn't undo the other legs" {
  plain = baby_beside_adult(Beast {}.figure())
  with_stub = baby_beside_adult(Beast { stub: 8 }.figure())
  for i, leg in with_stub.legs { expect leg < 0.75 and leg.is_near(plain.legs[i], 0.02) }
}

test "feet that were level stay level, though the outer legs are taller" {
  figure = Beast { stub: each(none, some(8)), leg_width: each(0, 20) }.figure()
  animal = animal_of(figure.drawing)
  feet = figure.legs.map(leg => animal.lattice.carry(animal.baby, leg.tip).y)
  expect feet.all(foot => foot.is_near(feet[0], 8.0))
}

// The springs used to miss this snout, which came out at 0.78.
test "a stick is shortened wherever it lies across the net" {
  beast = Beast {
    size: 0,
    body_length: 1,
    body_height: 0,
    leg_length: 0,
    head_size: 18,
    head_height: 0,
    snout_length: 0,
    snout_droop: 5,
    tail: 0,
  }

  expect baby_beside_adult(beast.figure()).snout < 0.6
}

// This leg used to be taken for part of the body, and came out at 1.08.
test "a short stick leg on a deep body is stubbier too" {
  beast = Beast {
    size: 0,
    body_length: 20,
    body_height: 19,
    leg_length: 0,
    raised_feet: [0, 20, 0, 0],
    head_size: 0,
    head_height: 0,
    snout_length: 20,
    snout_droop: 20,
    tail: 2,
  }

  expect baby_beside_adult(beast.figure()).legs[1] < 0.9
}

test "on any beast, each of the young has a larger head, a shorter snout and stubbier legs" (
  beast: Beast,
) {
  set_time_limit(2m)
  figure = beast.figure()
  animal = animal_of(figure.drawing)
  ages = [0.0, 0.5, 1.0].map(youth => Proportions.of(figure, animal, animal.net_at(youth)))
  for i in 1..ages.size {
    change = ages[i].beside(ages[i - 1])
    expect change.head > 1.2 and change.snout < 0.9 and change.legs.all(leg => leg < 0.99)
  }

  // The least change is in a snout that's only two cells of the net long, which comes to about 0.7.
  baby = ages[2].beside(ages[0])
  expect baby.head > 1.6 and baby.snout < 0.8 and baby.legs.all(leg => 0.5 < leg < 0.93)
}
