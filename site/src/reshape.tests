import ./anatomy { Kind }
import ./examples { Example }
import ./geometry { distance }
import ./growth { baby_warps }
import ./sketches { anatomy_of }

// How many times as long as the adult's each of a baby's limbs of this kind is.
fn limb_ratios(example: Example, kind: Kind) -> List<F64> {
  anatomy = anatomy_of(example.drawing())
  lattice = lattice_over(anatomy.shape.bounds)
  baby = reshape(anatomy, lattice, baby_warps(anatomy))
  anatomy.parts.filter(part => part.kind == kind).map(part => {
    distance(lattice.carry(baby, part.root), lattice.carry(baby, part.tip))
      / distance(part.root, part.tip)
  })
}

test "a baby's legs are stubbier" {
  ratios = limb_ratios(each(Example.all), :leg)
  expect ratios.size >= 2 and ratios.all(ratio => 0.35 < ratio < 0.8)
}

test "a baby's snout, neck and tail are shorter" {
  (example, kind) = each(
    (Example.anteater, Kind.snout),
    (Example.elephant, Kind.snout),
    (Example.giraffe, Kind.neck),
    (Example.dinosaur, Kind.tail),
  )
  [ratio] = limb_ratios(example, kind) else panic("there should be one")
  expect 0.4 < ratio < 0.9
}

test "a baby's head is larger beside its body" {
  anatomy = anatomy_of(each(Example.all).drawing())
  lattice = lattice_over(anatomy.shape.bounds)
  baby = reshape(anatomy, lattice, baby_warps(anatomy))
  growth = [anatomy.head, anatomy.body].map(circle => {
    half = point(0.0, circle.radius * 0.8)
    distance(lattice.carry(baby, circle.center - half), lattice.carry(baby, circle.center + half))
      / (2.0 * half.y)
  })

  expect growth[0] > 1.2 * growth[1]
}

test "a net that would fold goes only part of the way" {
  rest = Net.at_rest(2, 2)
  var folded = copy rest.knots
  folded[1][1].x = 768
  expect toward(rest, folded, 0.25).knots[1][1].x == 384
  expect 384 < toward(rest, folded, 1.0).knots[1][1].x < 512
}
