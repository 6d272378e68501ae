// The family in its meadow.
import ./animal { Animal }
import ./arrival { arriving, hopping }
import ./family { Family }
import ./figure { Relative }
import ./geometry { point }
import ./hand
import ./likeness { Pinned, pin_strokes }
import ./motion
import ./parts { Region, Seat }
import ./pose { Pose }
import ./scenery { Scenery, Shadow }
import ./sheet

pub view Portrait(animal: Animal, family: Family) {
  live dry = pin_strokes(hand.dry_strokes, animal.lattice)
  live wet = pin_strokes(hand.wet_strokes, animal.lattice)
  live regions: List<Region> = if parts.are_shown { parts.regions_of(animal) } else { [] }
  live bounds = animal.anatomy.shape.bounds
  live body = animal.body_bounds(animal.adult)

  <Scenery view={motion.view} horizon={@bounds.bottom - 0.22 * @bounds.height()}/>
  <Shadow under={point(@body.center().x, @bounds.bottom)} width={@body.width()}/>
  <Relative
    number={0}
    animal={animal}
    net={animal.adult}
    pose={Pose.unmoved(@bounds.center())}
    dry={@dry}
    wet={@wet}
    regions={@regions}
    coat={sheet.drawing.coat}
  />
  for index in 0..family.young.size {
    <Young animal={animal} family={family} index={index} dry={@dry} wet={@wet} regions={@regions}/>
  }
  if parts.are_shown and family.ride is some(ride) { <Seat along={ride.seat}/> }
}

view Young(
  animal: Animal,
  family: Family,
  index: Int,
  dry: [Pinned],
  wet: [Pinned],
  regions: [Region],
) {
  live one = family.young[index]
  live is_riding = index == family.young.size - 1 and family.ride is not none
  live body = animal.body_bounds(@one.net)
  live look = arriving(animal, family, index, motion.arrived_seconds)
  live youth = @look.youth
  live pose = if motion.jump is some((jumper, share)) and jumper == index {
    hopping(@look.pose, @one, share)
  } else {
    @look.pose
  }

  live net = animal.net_at(@youth)

  if not @is_riding and @youth == @one.youth {
    <Shadow
      under={@one.pose.place(point(@body.center().x, @one.bounds.bottom))}
      width={@body.width() * @one.pose.scale}
    />
  }
  <Relative
    number={index + 1}
    animal={animal}
    net={@net}
    pose={@pose}
    youth={@youth}
    dry={dry}
    wet={wet}
    regions={regions}
    coat={sheet.drawing.coat}
  />
}
