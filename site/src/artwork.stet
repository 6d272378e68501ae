// Draws strokes. Their colors are attributes, so that a saved picture needs no style sheet.
import ./drawing { Color, Tip }
import ./lines { Line }

const everywhere = "M -20000 -20000 H 20000 V 20000 H -20000 Z"

// Paint on a stick is this much wider than it, so that no dark edge shows.
const paint_overlap = 4.0

// A little one's lines are thinner than the adult's, but not so thin that they fade away.
fn boldness_at(scale: F64) -> F64 { scale.pow(-0.4) }

// An animal's strokes. The brush's go under the others, and are kept `inside` the outline. `sticks`
// have no inside, so the paint goes over those. Each Artwork on the page needs its own `number`.
pub view Artwork(
  number: Int,
  inside: Str?,
  dry: [Line],
  wet: [Line],
  sticks: [Text] = [],
  scale: F64 = 1.0,
) {
  live boldness = boldness_at(scale)

  <clipPath id="inside-{number}"><path d={inside else everywhere}/></clipPath>
  <g fill="none" stroke-linecap="round" stroke-linejoin="round">
    <g clip-path="url(#inside-{number})">
      <g id="paint-{number}">
        <Paint lines={dry}/>
        <Paint lines={wet}/>
      </g>
    </g>
    <Pencilwork lines={dry} boldness={@boldness}/>
    <Pencilwork lines={wet} boldness={@boldness}/>
    if not sticks.is_empty() {
      <mask
        id="sticks-{number}"
        maskUnits="userSpaceOnUse"
        x="-20000"
        y="-20000"
        width="40000"
        height="40000"
      >
        for i, stick in sticks key i {
          <path d={stick} stroke="#fff" stroke-width={(Tip.pen.width + paint_overlap) * @boldness}/>
        }
      </mask>
      <use href="#paint-{number}" mask="url(#sticks-{number})"/>
    }
  </g>
}

// Scenery has no coat to keep its paint in.
pub view Scenery(dry: [Line], wet: [Line] = [], scale: F64 = 1.0) {
  live boldness = boldness_at(scale)

  <g class="scenery" fill="none" stroke-linecap="round" stroke-linejoin="round">
    <Paint lines={dry}/>
    <Paint lines={wet}/>
    <Pencilwork lines={dry} boldness={@boldness}/>
    <Pencilwork lines={wet} boldness={@boldness}/>
  </g>
}

view Paint(lines: [Line]) {
  for i, line in lines key i {
    if line.ink.tip == :brush { <Mark line={line} width={line.width}/> }
  }
}

view Pencilwork(lines: [Line], boldness: F64) {
  for i, line in lines key i {
    match line.ink.tip {
      :pen | :crayon => <Mark line={line} width={line.width * boldness}/>
      :eye => <Eye line={line}/>
      :brush => {}
    }
  }
}

view Mark(line: Line, width: F64) {
  <path
    class="stroke"
    data-ink={line.ink.tip.name}
    d={line.path}
    stroke={line.ink.color.hex}
    stroke-width={width}
  />
}

view Eye(line: Line) {
  (x, y, size) = (line.start.x, line.start.y, line.width)

  <circle
    cx={x}
    cy={y}
    r={size * 0.68}
    fill="#fff"
    stroke={Color.ink.hex}
    stroke-width={size * 0.1}
  />
  <Mark line={line} width={size * 0.9}/>
  <circle cx={x + size * 0.16} cy={y - size * 0.18} r={size * 0.15} fill="#fff"/>
}
