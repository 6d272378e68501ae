// Where the baby sits: on the flattest stretch of back that is long enough to hold it.
//
// A back is the height of the animal's top edge in each column of the grid, from left to right. A
// column has none where there's no back to sit on, as under a neck or a tail.

pub type Height = Int where 0 <= it <= 100_000

// The columns from `from` up to `to`, leaving out `to`.
pub data Stretch { from: Int, to: Int }

pub fn Stretch.length(self) -> Int { @to - @from }

// The shortest stretch that has the same middle, and at least `length` columns.
pub fn Stretch.resized(self, length: Size) -> Stretch {
  claim result.from + result.to == @from + @to and length <= result.length() <= length + 1

  more = (length - @length()).ceil_div(2)
  Stretch { from: @from - more, to: @to + more }
}

pub spec fn is_unbroken(back: [Height?], from: Int, to: Int) -> Bool {
  0 <= from < to <= back.size and every i in from..to { back[i] is not none }
}

spec fn drop(back: [Height?], i: Int, j: Int) -> Int { (back[i] else 0) - (back[j] else 0) }

// Whether no part of the stretch is more than `limit` above another.
pub spec fn is_level_within(back: [Height?], from: Int, to: Int, limit: Int) -> Bool {
  every i in from..to {
    every j in from..to { drop(back, i, j) <= limit }
  }
}

// Whether a stretch has no gap and at least `length` columns, and no other such stretch is flatter.
pub spec fn is_flattest(back: [Height?], stretch: Stretch, length: Int) -> Bool {
  is_unbroken(back, stretch.from, stretch.to)
    and stretch.to - stretch.from >= length
    and every from in 0..back.size {
      every to in from + length..=back.size {
        every rise: Int {
          if is_unbroken(back, from, to) and is_level_within(back, from, to, rise) {
            is_level_within(back, stretch.from, stretch.to, rise)
          }
        }
      }
    }
}

// How far the highest part of a stretch is above its lowest, or none if the stretch has a gap.
fn rise(back: [Height?], from: Int, to: Int) -> Int? {
  require 0 <= from < to <= back.size
  claim (result is not none) == is_unbroken(back, from, to)
  claim if result is some(found) {
    is_level_within(back, from, to, found) and not is_level_within(back, from, to, found - 1)
  }

  var low = try back[from]
  var high = low
  for i in from..to {
    invariant every k in from..i { back[k] is some(seen) and low <= seen <= high }
    invariant any k in from..to { back[k] == low }
    invariant any k in from..to { back[k] == high }

    height = try back[i]
    low = min(low, height)
    high = max(high, height)
  }

  high - low
}

pub data Seat { stretch: Stretch, rise: Int }

// Of several stretches that are equally flat, this picks the one nearest to the column `middle`.
pub fn flattest(back: [Height?], length: Size, middle: Size) -> Seat? {
  require length >= 1

  // The baby gets a seat whenever there's one to be had.
  claim (result is none) == not any from in 0..back.size { is_unbroken(back, from, from + length) }

  // The seat is as long as the baby needs, and each of its columns has a height.
  claim if result is some(seat) {
    seat.stretch.to - seat.stretch.from == length
      and is_unbroken(back, seat.stretch.from, seat.stretch.to)
      and is_level_within(back, seat.stretch.from, seat.stretch.to, seat.rise)
  }

  // No stretch of that length or more is flatter.
  claim if result is some(seat) {
    every from in 0..back.size {
      every to in from + length..=back.size {
        if is_unbroken(back, from, to) { not is_level_within(back, from, to, seat.rise - 1) }
      }
    }
  }

  // Of the seats that are just as flat, none is nearer the middle.
  claim if result is some(seat) {
    every from in 0..back.size {
      if is_unbroken(back, from, from + length)
          and is_level_within(back, from, from + length, seat.rise) {
        (2 * seat.stretch.from + length - 2 * middle).abs()
          <= (2 * from + length - 2 * middle).abs()
      }
    }
  }

  var best: Seat? = none
  for from in 0..back.size - length + 1 {
    stretch = Stretch { from, to: from + length }
    seat = Seat { stretch, rise: rise(back, stretch.from, stretch.to) else continue }
    if best is some(other) and other.rank(middle) <= seat.rank(middle) { continue }
    best = seat
  }

  best
}

fn Seat.rank(self, middle: Int) -> (Int, Int) {
  (@rise, (@stretch.from + @stretch.to - 2 * middle).abs())
}

// The seat for a baby that was on `usual`, and now needs `length` columns. It keeps its middle,
// unless there's a gap there or somewhere else is flatter.
pub fn reseated(back: [Height?], usual: Stretch, length: Size) -> Stretch? {
  require length >= 1 and 0 <= usual.from < usual.to
  claim (result is none) == not any from in 0..back.size { is_unbroken(back, from, from + length) }
  claim if result is some(seat) { is_flattest(back, seat, length) }
  claim if is_flattest(back, usual.resized(length), length) { result == usual.resized(length) }

  best = try flattest(back, length, (usual.from + usual.to) / 2)
  here = usual.resized(length)
  is_on_back = 0 <= here.from and here.to <= back.size
  if is_on_back and rise(back, here.from, here.to) == best.rise { here } else { best.stretch }
}

// The length of the longest stretch that has no gap.
pub fn longest_stretch(back: [Height?]) -> Int {
  claim 0 <= result <= back.size
  claim result == 0 or any to in 0..=back.size { is_unbroken(back, to - result, to) }
  claim every from in 0..back.size {
    every to in from..=back.size {
      if is_unbroken(back, from, to) { to - from <= result }
    }
  }

  var longest = 0, run = 0
  for at, height in back {
    invariant every i in at - run..at { back[i] is not none }
    invariant run == at or back[at - run - 1] is none

    run = if height is none { 0 } else { run + 1 }
    longest = max(longest, run)
  }

  longest
}
