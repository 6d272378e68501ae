// The child's scenery, which lies behind every animal on the paper.
import ./artwork { Scenery }
import ./drawing { Stroke }
import ./lines { Line }

const faded = 0.4

pub view Backdrop(dry: [Stroke], wet: [Stroke]) {
  live dry_lines = dry.map(stroke => Line.as_drawn(stroke))
  live wet_lines = wet.map(stroke => Line.as_drawn(stroke))

  <Scenery dry={@dry_lines} wet={@wet_lines}/>
}

// The animals, which fade while the scenery is being worked on, so that it shows through them.
pub view Foreground(children: view(), is_faded: Bool) {
  live opacity: F64? = if is_faded { faded } else { none }

  <g class="animals" opacity={@opacity}>children()</g>
}
