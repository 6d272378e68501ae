fn seat_on(back: [Height?], length: Size, middle: Size = 0) -> (Int, Int)? {
  seat = try flattest(back, length, middle)
  (seat.stretch.from, seat.stretch.to)
}

// There's a short ledge that's quite level, and a longer one that nearly is.
const two_ledges: List<Height?> = [9, 5, 5, 9, 14, 2, 3, 2, 3, 8]

test "a small baby gets the level ledge, and a larger one the ledge that's long enough" {
  expect seat_on(two_ledges, 2) == (1, 3)
  expect seat_on(two_ledges, 4) == (5, 9)
}

test "a straight slope isn't flat" { expect seat_on([0, 3, 6, 9, 10, 9, 10], 4) == (3, 7) }

test "a seat never bridges a gap, however level its two sides are" {
  expect seat_on([4, 4, none, 4, 4, 9, 20], 3) == (3, 6)
  expect seat_on([4, 4, none, 4, 4], 3) is none
  expect seat_on([], 1) is none
}

test "on a level back, the baby sits in the middle" {
  expect seat_on([7, 7, 7, 7, 7, 7, 7, 7], 2, middle: 5) == (4, 6)
}

test "there's a seat for any baby up to the longest stretch, and for no larger" (back: [Height?]) {
  longest = longest_stretch(back)
  expect longest == 0 or seat_on(back, longest) is not none
  expect seat_on(back, longest + 1) is none
}

fn reseated_on(back: [Height?], from: Int, to: Int, length: Size) -> (Int, Int)? {
  seat = try reseated(back, Stretch { from, to }, length)
  (seat.from, seat.to)
}

test "on a level back, a resized baby keeps its middle, even if that takes a column more" {
  back = List.filled(12, some(Height(7)))
  expect [2, 3, 5, 6].map(length => reseated_on(back, 3, 7, length))
    == [some((4, 6)), (3, 7), (2, 8), (2, 8)]
}

test "it moves as little as it can from a gap, the end of the back or a bump" {
  expect reseated_on([none, 7, 7, 7, 7, 7, 7, 7], 1, 3, 4) == (1, 5)
  expect reseated_on([7, 7, 7, 7, 7, 7, 7, 7], 6, 8, 4) == (4, 8)
  expect reseated_on([9, 7, 7, 7, 7, 7, 7, 7], 1, 3, 4) == (1, 5)
  expect reseated_on([7, 7, 7, none], 0, 2, 4) is none
}

test "it leaves a ledge that's now too short, or takes one that's now long enough" {
  expect reseated_on(two_ledges, 1, 3, 4) == (5, 9)
  expect reseated_on(two_ledges, 5, 9, 2) == (1, 3)
}
