// Draws one of the family. They all get their strokes from the same lists, so none can miss one.
import ./animal { Animal }
import ./artwork { Artwork }
import ./likeness { Pinned }
import ./lines { carried_lines, carried_path, carried_region }
import ./net { Net }
import ./parts
import ./pose { Pose }
import ./sheet

// The family is numbered from 0 for the adult.
pub view Relative(
  number: Int,
  animal: Animal,
  net: Net,
  pose: Pose,
  dry: [Pinned],
  wet: [Pinned],
  youth: F64 = 0.0,
) {
  live shape = carried_region(animal.coat, animal.lattice, net)
  live sticks = animal.sticks.map(stick => carried_path(stick, animal.lattice, net))
  live dry_lines = carried_lines(dry, animal.lattice, net)
  live wet_lines = carried_lines(wet, animal.lattice, net)

  <g class="relative" data-number={number} transform={transform_for(pose)}>
    <path class="coat" d={@shape} fill={sheet.drawing.coat.hex}/>

    // The young are paler, so that the baby stands out against its parent.
    if youth > 0.0 { <path d={@shape} fill="#fff" opacity={0.25 * youth}/> }
    if parts.are_shown { <parts.Regions animal={animal} net={net}/> }
    <Artwork
      number={number}
      inside={@shape}
      sticks={@sticks}
      dry={@dry_lines}
      wet={@wet_lines}
      scale={pose.scale}
    />
  </g>
}

fn transform_for(pose: Pose) -> Text {
  (from, to) = (pose.anchor, pose.position)
  "translate({to.x} {to.y}) rotate({pose.degrees}) scale({pose.scale}) translate({-from.x} {-from.y})"
}
