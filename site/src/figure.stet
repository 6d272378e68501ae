// Draws one animal. Its colors are attributes, so that a saved picture needs no style sheet.
import ./animal { Animal }
import ./drawing { Color }
import ./lines { Line, carried_lines, carried_region }
import ./likeness { Pinned }
import ./net { Net }
import ./pose { Pose }

// One of the family. `wet` is the stroke that's still being drawn, which is kept apart from the
// others so that they aren't worked out again as it grows.
pub view Relative(
  name: Str,
  animal: Animal,
  net: Net,
  pose: Pose,
  dry: [Pinned],
  wet: [Pinned],
  coat: Color,
) {
  live shape = carried_region(animal.coat, animal.lattice, net)
  live dry_lines = carried_lines(dry, animal.lattice, net)
  live wet_lines = carried_lines(wet, animal.lattice, net)

  <g class="relative" data-name={name} transform={transform_for(pose)}>
    <path class="coat" d={@shape} fill={coat.hex}/>
    <Strokes lines={@dry_lines} scale={pose.scale}/>
    <Strokes lines={@wet_lines} scale={pose.scale}/>
  </g>
}

fn transform_for(pose: Pose) -> Text {
  "translate({pose.position.x} {pose.position.y}) rotate({pose.degrees}) scale({pose.scale}) translate({-pose.anchor.x} {-pose.anchor.y})"
}

pub view Strokes(lines: [Line], scale: F64 = 1.0) {
  // A little one's lines are thinner than the adult's, but not so thin that they fade away.
  live boldness = scale.pow(-0.45)

  <g fill="none" stroke-linecap="round" stroke-linejoin="round">
    for i, line in lines key i {
      <path
        class="stroke"
        d={line.path}
        stroke={line.ink.color.hex}
        stroke-width={line.width * @boldness}
      />
    }
  </g>
}
