// The family in its meadow.
import ./animal { Animal }
import ./arrival { arrival_seconds, arriving, hopping }
import ./backdrop { Backdrop, Foreground }
import ./family { Family }
import ./geometry { Rect, point }
import ./meadow { Meadow, Shadow }
import ./motion
import ./parts { Seat }
import ./pose { Pose }
import ./relative { Relative }
import ./stride { bounce }
import ./walk

const strides_a_second = 0.9

// How far a walker rises at each step, as a share of its height.
const bounce_height = 0.012

// In a finished portrait, everyone has arrived, nobody is jumping or faded, and no stroke is under
// way.
pub view Portrait(animal: Animal, family: Family, view: Rect, is_finished: Bool = false) {
  live bounds = animal.anatomy.shape.bounds
  live body = animal.body_bounds(animal.adult)
  live strides = walk.seconds * strides_a_second
  live lift = bounce(@strides) * bounce_height * @bounds.height()
  live net = if walk.is_on and walk.stride is some(stride) {
    stride.after(animal.adult, @strides)
  } else {
    animal.adult
  }

  <Meadow
    view={view}
    horizon={@bounds.bottom - 0.22 * @bounds.height()}
    travel={walk.total_seconds * animal.anatomy.facing()}
  />
  <Backdrop is_finished={is_finished}/>
  <Foreground is_finished={is_finished}>
    <Shadow under={point(@body.center().x, @bounds.bottom)} width={@body.width()}/>
    <Relative
      number={0}
      animal={animal}
      net={@net}
      pose={Pose.unmoved(@bounds.center()).lifted(@lift)}
      is_finished={is_finished}
    />
    for index in 0..family.young.size {
      <Young
        animal={animal}
        family={family}
        index={index}
        adult_lift={@lift}
        is_finished={is_finished}
      />
    }
    if parts.are_shown and family.ride is some(ride) {
      <Seat along={ride.seat.map(p => p - point(0.0, @lift))}/>
    }
  </Foreground>
}

view Young(animal: Animal, family: Family, index: Int, adult_lift: F64, is_finished: Bool) {
  live one = family.young[index]
  live is_riding = index == family.young.size - 1 and family.ride is not none
  live body = animal.body_bounds(@one.net)
  live seconds = if is_finished { arrival_seconds } else { motion.arrived_seconds }
  live look = arriving(animal, family, index, @seconds)
  live youth = @look.youth
  live standing = animal.net_at(@youth)

  // Short legs have to hurry, but a rider only swings its own.
  live strides = walk.seconds * strides_a_second / (if @is_riding { 1.0 } else { @one.pose.scale })
  live stride = walk.stride.map(adults => adults.for_young(animal.adult, @standing, @youth))
  live net = if walk.is_on and @stride is some(stride) {
    stride.after(@standing, @strides)
  } else {
    @standing
  }

  live lift = if @is_riding {
    adult_lift
  } else {
    bounce(@strides) * bounce_height * @one.bounds.height()
  }

  live jump = if not is_finished and motion.jump is some((jumper, share)) and jumper == index {
    share
  } else {
    0.0
  }

  if not @is_riding and @youth == @one.youth {
    <Shadow
      under={@one.pose.place(point(@body.center().x, @one.bounds.bottom))}
      width={@body.width() * @one.pose.scale}
    />
  }
  <Relative
    number={index + 1}
    animal={animal}
    net={@net}
    pose={hopping(@look.pose.lifted(@lift), @one, @jump)}
    is_finished={is_finished}
    youth={@youth}
  />
}
