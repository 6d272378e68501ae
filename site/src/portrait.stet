// The family in its meadow.
import ./animal { Animal }
import ./arrival { arriving, hopping }
import ./family { Family }
import ./geometry { point }
import ./motion
import ./parts { Seat }
import ./pose { Pose }
import ./relative { Relative }
import ./scenery { Scenery, Shadow }
import ./stride { bounce }
import ./walk

const strides_a_second = 0.9

// How far a walker rises at each step, as a share of its height.
const bounce_height = 0.012

pub view Portrait(animal: Animal, family: Family) {
  live bounds = animal.anatomy.shape.bounds
  live body = animal.body_bounds(animal.adult)
  live strides = walk.seconds * strides_a_second
  live lift = bounce(@strides) * bounce_height * @bounds.height()
  live net = if walk.is_on and walk.stride is some(stride) {
    stride.after(animal.adult, @strides)
  } else {
    animal.adult
  }

  <Scenery
    view={motion.view}
    horizon={@bounds.bottom - 0.22 * @bounds.height()}
    travel={walk.total_seconds * animal.anatomy.facing()}
  />
  <Shadow under={point(@body.center().x, @bounds.bottom)} width={@body.width()}/>
  <Relative
    number={0}
    animal={animal}
    net={@net}
    pose={Pose.unmoved(@bounds.center()).lifted(@lift)}
  />
  for index in 0..family.young.size {
    <Young animal={animal} family={family} index={index} adult_lift={@lift}/>
  }
  if parts.are_shown and family.ride is some(ride) {
    <Seat along={ride.seat.map(p => p - point(0.0, @lift))}/>
  }
}

view Young(animal: Animal, family: Family, index: Int, adult_lift: F64) {
  live one = family.young[index]
  live is_riding = index == family.young.size - 1 and family.ride is not none
  live body = animal.body_bounds(@one.net)
  live look = arriving(animal, family, index, motion.arrived_seconds)
  live youth = @look.youth
  live standing = animal.net_at(@youth)

  // Short legs have to hurry, but a rider only swings its own.
  live strides = walk.seconds * strides_a_second / (if @is_riding { 1.0 } else { @one.pose.scale })
  live stride = walk.stride.map(adults => adults.for_young(animal.adult, @standing, @youth))
  live net = if walk.is_on and @stride is some(stride) {
    stride.after(@standing, @strides)
  } else {
    @standing
  }

  live lift = if @is_riding {
    adult_lift
  } else {
    bounce(@strides) * bounce_height * @one.bounds.height()
  }

  live jump = if motion.jump is some((jumper, share)) and jumper == index { share } else { 0.0 }

  if not @is_riding and @youth == @one.youth {
    <Shadow
      under={@one.pose.place(point(@body.center().x, @one.bounds.bottom))}
      width={@body.width() * @one.pose.scale}
    />
  }
  <Relative
    number={index + 1}
    animal={animal}
    net={@net}
    pose={hopping(@look.pose.lifted(@lift), @one, @jump)}
    youth={@youth}
  />
}
