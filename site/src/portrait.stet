// The family in its meadow.
import ./animal { Animal }
import ./arrival { arriving, hopping }
import ./backdrop { Backdrop, Foreground }
import ./drawing { Stroke }
import ./family { Family }
import ./geometry { Rect, point }
import ./likeness { Pinned }
import ./meadow { Meadow, Shadow }
import ./parts { Seat }
import ./pose { Pose }
import ./relative { Relative }
import ./stride { bounce }
import ./walk

const strides_a_second = 0.9

// How far a walker rises at each step, as a share of its height.
const bounce_height = 0.012

// A wet stroke is still being drawn. It's kept apart, so that the dry ones aren't redone as it
// grows. These are separate parameters for the same reason: a record would be compared whole at
// each move.
pub view Portrait(
  animal: Animal,
  family: Family,
  view: Rect,
  dry: [Pinned],
  wet: [Pinned],
  dry_scenery: [Stroke],
  wet_scenery: [Stroke],
  arrived_seconds: F64,
  jump: (Int, F64)?,
  is_faded: Bool,
) {
  live bounds = animal.anatomy.shape.bounds
  live body = animal.body_bounds(animal.adult)
  live strides = walk.seconds * strides_a_second
  live lift = bounce(@strides) * bounce_height * @bounds.height()
  live net = if walk.is_on and walk.stride is some(stride) {
    stride.after(animal.adult, @strides)
  } else {
    animal.adult
  }

  <Meadow
    view={view}
    horizon={@bounds.bottom - 0.22 * @bounds.height()}
    travel={walk.total_seconds * animal.anatomy.facing()}
  />
  <Backdrop dry={dry_scenery} wet={wet_scenery}/>
  <Foreground is_faded={is_faded}>
    <Shadow under={point(@body.center().x, @bounds.bottom)} width={@body.width()}/>
    <Relative
      number={0}
      animal={animal}
      net={@net}
      pose={Pose.unmoved(@bounds.center()).lifted(@lift)}
      dry={dry}
      wet={wet}
    />
    for index in 0..family.young.size {
      <Young
        animal={animal}
        family={family}
        index={index}
        adult_lift={@lift}
        dry={dry}
        wet={wet}
        arrived_seconds={arrived_seconds}
        jump={jump}
      />
    }
    if parts.are_shown and family.ride is some(ride) {
      <Seat along={ride.seat.map(p => p - point(0.0, @lift))}/>
    }
  </Foreground>
}

view Young(
  animal: Animal,
  family: Family,
  index: Int,
  adult_lift: F64,
  dry: [Pinned],
  wet: [Pinned],
  arrived_seconds: F64,
  jump: (Int, F64)?,
) {
  live one = family.young[index]
  live is_riding = index == family.young.size - 1 and family.ride is not none
  live body = animal.body_bounds(@one.net)
  live look = arriving(animal, family, index, arrived_seconds)
  live youth = @look.youth
  live standing = animal.net_at(@youth)

  // Short legs have to hurry, but a rider only swings its own.
  live strides = walk.seconds * strides_a_second / (if @is_riding { 1.0 } else { @one.pose.scale })
  live stride = walk.stride.map(adults => adults.for_young(animal.adult, @standing, @youth))
  live net = if walk.is_on and @stride is some(stride) {
    stride.after(@standing, @strides)
  } else {
    @standing
  }

  live lift = if @is_riding {
    adult_lift
  } else {
    bounce(@strides) * bounce_height * @one.bounds.height()
  }

  live jumped = if jump is some((jumper, share)) and jumper == index { share } else { 0.0 }

  if not @is_riding and @youth == @one.youth {
    <Shadow
      under={@one.pose.place(point(@body.center().x, @one.bounds.bottom))}
      width={@body.width() * @one.pose.scale}
    />
  }
  <Relative
    number={index + 1}
    animal={animal}
    net={@net}
    pose={hopping(@look.pose.lifted(@lift), @one, @jumped)}
    dry={dry}
    wet={wet}
    youth={@youth}
  />
}
