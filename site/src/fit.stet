// How much of the back a baby needs, and what it means for a stretch to hold it.
import ./animal { Animal }
import ./baby_size { baby_scale, is_workable }
import ./back { back_for }
import ./seat { Height, Stretch, is_level_within, is_unbroken }

// A baby is made smaller to fit a short back, but no smaller than this.
const tiniest_baby = 0.2

// It takes up no more than this share of the back, so that it can keep off the slopes at the ends.
const most_of_back = 0.75

// The length of the baby's body in columns of the grid, before it's made small.
pub type BodyLength = F64 where 1.0 <= it <= 1e6

pub fn body_length(animal: Animal) -> BodyLength {
  max(animal.body_bounds(animal.baby).width() / animal.anatomy.shape.grid.cell_size, 1.0)
}

// Whether a stretch of back has no gap, and is as long as the baby's body is at this scale.
pub spec fn holds(back: [Height?], from: Int, to: Int, body: F64, scale: F64) -> Bool {
  is_unbroken(back, from, to) and F64(to - from) >= scale * body
}

// Whether some stretch of back would hold the baby at this scale.
pub spec fn has_room(animal: Animal, scale: F64) -> Bool {
  back = back_for(animal, scale)
  any from in 0..back.size {
    any to in from..=back.size { holds(back, from, to, body_length(animal), scale) }
  }
}

// Whether these columns hold the baby at this scale, and no others that would are flatter.
pub spec fn is_best_seat(animal: Animal, columns: Stretch, scale: F64) -> Bool {
  back = back_for(animal, scale)
  holds(back, columns.from, columns.to, body_length(animal), scale) and every from in 0..back.size {
    every to in from..=back.size {
      every rise: Int {
        if holds(back, from, to, body_length(animal), scale)
            and is_level_within(back, from, to, rise) {
          is_level_within(back, columns.from, columns.to, rise)
        }
      }
    }
  }
}

// A seat that holds a baby would do for a smaller one.
pub proof fn holds_smaller(animal: Animal, columns: Stretch, scale: F64, smaller: F64) {
  require is_workable(smaller) and smaller <= scale <= baby_scale
  require holds(back_for(animal, scale), columns.from, columns.to, body_length(animal), scale)
  claim has_room(animal, smaller)

  prove smaller * body_length(animal) <= scale * body_length(animal)
}

// The baby's scale on a back whose longest stretch is `room`, and the columns that it then needs.
pub fn size_to_fit(body: BodyLength, room: Size) -> (F64, Size) {
  claim tiniest_baby <= result.0 <= baby_scale
  claim 1 <= result.1 <= 1_000_001 and F64(result.1 - 1) < result.0 * body <= F64(result.1)
  claim (result.1 <= room) == (F64(room) >= tiniest_baby * body)
  claim if F64(room) >= 1.34 * baby_scale * body { result.0 == baby_scale }

  scale = (most_of_back * F64(room) / body).clamp(tiniest_baby, baby_scale)
  prove scale == tiniest_baby or scale * body <= F64(room)
  prove tiniest_baby * body <= scale * body
  (scale, columns_needed(body, scale))
}

// Rounds up. It's written without `ceil`, which the prover follows less closely.
pub fn columns_needed(body: BodyLength, scale: F64) -> Size {
  require is_workable(scale)
  claim 1 <= result <= 1_000_001 and F64(result - 1) < scale * body <= F64(result)

  length = scale * body
  below = length.to_int_clamped(0)
  if F64(below) < length { below + 1 } else { below }
}
