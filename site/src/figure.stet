// Draws one animal. Its colors are attributes, so that a saved picture needs no style sheet.
import ./animal { Animal }
import ./drawing { Color }
import ./lines { Line, carried_lines, carried_region }
import ./likeness { Pinned }
import ./net { Net }
import ./parts { Region, Regions }
import ./pose { Pose }

const everywhere = "M -20000 -20000 H 20000 V 20000 H -20000 Z"

// One of the family, numbered from 0 for the adult. `wet` is the stroke that's still being drawn,
// which is kept apart from the others so that they aren't worked out again as it grows.
pub view Relative(
  number: Int,
  animal: Animal,
  net: Net,
  pose: Pose,
  dry: [Pinned],
  wet: [Pinned],
  regions: [Region],
  coat: Color,
  youth: F64 = 0.0,
) {
  live shape = carried_region(animal.coat, animal.lattice, net)
  live dry_lines = carried_lines(dry, animal.lattice, net)
  live wet_lines = carried_lines(wet, animal.lattice, net)

  <g class="relative" data-number={number} transform={transform_for(pose)}>
    <path class="coat" d={@shape} fill={coat.hex}/>

    // The young are paler, so that the baby stands out against its parent.
    if youth > 0.0 { <path d={@shape} fill="#fff" opacity={0.25 * youth}/> }
    <Regions regions={regions} animal={animal} net={net}/>
    <Artwork number={number} inside={@shape} dry={@dry_lines} wet={@wet_lines} scale={pose.scale}/>
  </g>
}

fn transform_for(pose: Pose) -> Text {
  (from, to) = (pose.anchor, pose.position)
  "translate({to.x} {to.y}) rotate({pose.degrees}) scale({pose.scale}) translate({-from.x} {-from.y})"
}

// All the strokes. The brush's go under the others, and are kept `inside` the outline.
pub view Artwork(number: Int, inside: Str?, dry: [Line], wet: [Line], scale: F64 = 1.0) {
  // A little one's lines are thinner than the adult's, but not so thin that they fade away.
  live boldness = scale.pow(-0.4)

  <clipPath id="inside-{number}"><path d={inside else everywhere}/></clipPath>
  <g fill="none" stroke-linecap="round" stroke-linejoin="round">
    <g clip-path="url(#inside-{number})">
      <Paint lines={dry}/>
      <Paint lines={wet}/>
    </g>
    <Pencilwork lines={dry} boldness={@boldness}/>
    <Pencilwork lines={wet} boldness={@boldness}/>
  </g>
}

view Paint(lines: [Line]) {
  for i, line in lines key i {
    if line.ink.tip == :brush { <Mark line={line} width={line.width}/> }
  }
}

view Pencilwork(lines: [Line], boldness: F64) {
  for i, line in lines key i {
    match line.ink.tip {
      :pen | :crayon => <Mark line={line} width={line.width * boldness}/>
      :eye => <Eye line={line}/>
      :brush => {}
    }
  }
}

view Mark(line: Line, width: F64) {
  <path
    class="stroke"
    data-ink={line.ink.tip.name}
    d={line.path}
    stroke={line.ink.color.hex}
    stroke-width={width}
  />
}

view Eye(line: Line) {
  (x, y, size) = (line.start.x, line.start.y, line.width)

  <circle
    cx={x}
    cy={y}
    r={size * 0.68}
    fill="#fff"
    stroke={Color.ink.hex}
    stroke-width={size * 0.1}
  />
  <Mark line={line} width={size * 0.9}/>
  <circle cx={x + size * 0.16} cy={y - size * 0.18} r={size * 0.15} fill="#fff"/>
}
