fn knot(x: Steps, y: Steps) -> Knot { Knot { x, y } }

// Four cells, whose shared corner has been pulled to (x, y) from its place at (256, 256).
fn pulled(x: Steps, y: Steps) -> Net? {
  var knots = Net.at_rest(2, 2).knots
  knots[1][1] = knot(x, y)
  Net.of(knots)
}

test "a net at rest leaves every point where it is" (pin: Knot) {
  expect Net.at_rest(3, 2).carry(pin) == Spot { x: pin.x * steps, y: pin.y * steps }
}

test "a point follows a knot as closely as it's near to it" {
  net = pulled(356, 256) else panic("this net has no fold")
  expect net.carry(knot(256, 256)) == Spot { x: 356 * steps, y: 256 * steps }
  expect net.carry(knot(256, 128)) == Spot { x: 306 * steps, y: 128 * steps }
  expect net.carry(knot(192, 192)) == Spot { x: 242 * steps, y: 192 * steps }
  expect net.carry(knot(60, 60)) == Spot { x: 60 * steps, y: 60 * steps }
}

test "a net that's folded, flattened or ragged is refused" {
  expect pulled(600, 256) is none
  expect pulled(128, 128) is none
  expect Net.of([[knot(0, 0), knot(9, 0)], [knot(0, 9)]]) is none
  expect Net.of([[knot(0, 0), knot(9, 0)], [knot(1, 9), knot(9, 9)]]) is none
  expect Net.of([]) is none
}

test "two different points are never carried to the same place" (
  x: u8,
  y: u8,
  a: (u8, u8),
  b: (u8, u8),
) {
  net = pulled(130 + Int(x), 130 + Int(y)) else return
  first = knot(Int(a.0) * 3 - 100, Int(a.1) * 3 - 100)
  second = knot(Int(b.0) * 3 - 100, Int(b.1) * 3 - 100)
  expect (net.carry(first) == net.carry(second)) == (first == second)
}
