// A Big or a Tiny baby. It's resized where the usual one sits, unless a better seat is elsewhere.
import ./animal { Animal }
import ./baby_size { BabySize, is_workable, percent_of }
import ./back { back_for, points_of }
import ./fit { body_length, columns_needed, has_room, holds_smaller, is_best_seat }
import ./pose { Pose }
import ./ride { Ride, astride, is_at, is_at_middle, settled }
import ./seat { reseated }

// The usual ride, for a baby of this size. A Big one grows only as far as some stretch holds it.
pub fn sized_ride(animal: Animal, size: BabySize) -> Ride? {
  claim if size == :usual { identical(result, Ride.on(animal)) }

  // Its size never costs the baby its seat, or puts it on one that's too short or not the flattest.
  claim (result is none) == (Ride.on(animal) is none)
  claim if result is some(ride) { is_best_seat(animal, ride.columns, ride.pose.scale) }

  // A Tiny baby is a quarter smaller, and a Big one a quarter larger if any stretch holds that.
  claim if size == :tiny and result is some(ride) and Ride.on(animal) is some(before) {
    ride.pose.scale == before.pose.scale * 0.75
  }

  claim if size == :big and result is some(ride) and Ride.on(animal) is some(before) {
    before.pose.scale <= ride.pose.scale <= before.pose.scale * 1.25
      and if has_room(animal, before.pose.scale * 1.25) {
        ride.pose.scale == before.pose.scale * 1.25
      }
  }

  claim if result is some(ride) and Ride.on(animal) is some(before) {
    is_in_place(animal, ride, before)
  }

  usual = try Ride.on(animal)
  prove is_best_seat(animal, usual.columns, usual.pose.scale)
  prove is_in_place(animal, usual, usual)
  if size == :usual { return usual }

  wanted = percent_of(usual.pose.scale, size.percent)
  prove if size == :big { identical(wanted, usual.pose.scale * 1.25) }
  prove is_workable(wanted)
  if size == :tiny {
    proof holds_smaller(animal, usual.columns, usual.pose.scale, wanted)
  }

  if at_scale(animal, usual, wanted) is some(ride) { return ride }

  // A Tiny baby always fits, so this is a Big one that has to settle for less.
  prove size == :big
  for percent in reverse 101..size.percent {
    if at_scale(animal, usual, percent_of(usual.pose.scale, percent)) is some(ride) { return ride }
  }

  usual
}

// A resized baby keeps its place and its lean if the columns that it covers there are a best seat.
// If it has moved, its belly is at the middle of its new seat.
spec fn is_in_place(animal: Animal, ride: Ride, before: Ride) -> Bool {
  scale = ride.pose.scale
  if not is_workable(scale) { return false }
  covered = before.columns.resized(columns_needed(body_length(animal), scale))
  identical(ride.seat, points_of(ride.columns, back_for(animal, scale), animal.anatomy))
    and if is_best_seat(animal, covered, scale) {
      ride.columns == covered
        and identical(ride.pose, Pose { ..before.pose, scale, position: ride.pose.position })
        and is_at(animal, ride.pose.position, before.pose.position)
    } else {
      is_at_middle(animal, ride)
    }
}

fn at_scale(animal: Animal, usual: Ride, scale: F64) -> Ride? {
  require is_workable(scale) and 0 <= usual.columns.from < usual.columns.to
  claim (result is not none) == has_room(animal, scale)
  claim if result is some(ride) {
    ride.pose.scale == scale
      and is_best_seat(animal, ride.columns, scale)
      and is_in_place(animal, ride, usual)
  }

  back = back_for(animal, scale)
  length = columns_needed(body_length(animal), scale)
  ride = astride(animal, back, try reseated(back, usual.columns, length), scale)

  // If it can stay, it's resized about its belly, and doesn't lean any differently.
  if ride.columns == usual.columns.resized(length) {
    Ride { ..ride, pose: settled(animal, Pose { ..usual.pose, scale }, ride.seat) }
  } else {
    ride
  }
}
