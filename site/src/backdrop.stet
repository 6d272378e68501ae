// The child's scenery, which lies behind every animal on the paper.
import ./artwork { Scenery }
import ./lines { Line }
import ./sheet

pub view Backdrop() {
  live lines = sheet.scenery.map(stroke => Line.as_drawn(stroke))

  <Scenery dry={@lines}/>
}
