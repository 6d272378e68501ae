// Draws one animal.
import ./lines { Line }

pub view Strokes(lines: [Line]) {
  <g fill="none" stroke-linecap="round" stroke-linejoin="round">
    for i, line in lines key i {
      <path class="stroke" d={line.path} stroke={line.ink.color.hex} stroke-width={line.width}/>
    }
  </g>
}
