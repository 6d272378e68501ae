// The child's scenery, which lies behind every animal on the paper.
import ./artwork { Scenery }
import ./hand
import ./lines { Line }
import ./sheet
import ./tools

const faded = 0.4

// A finished picture has the drawing as it stands, whatever the hand is in the middle of.
pub view Backdrop(is_finished: Bool = false) {
  live dry = (if is_finished { sheet.scenery } else { hand.dry_scenery }).map(
    stroke => Line.as_drawn(stroke)
  )
  live wet = if is_finished { [] } else { hand.wet_scenery.map(stroke => Line.as_drawn(stroke)) }

  <Scenery dry={@dry} wet={@wet}/>
}

// The animals, which fade while the scenery is being worked on, so that it shows through them.
pub view Foreground(children: view(), is_finished: Bool = false) {
  live opacity: F64? = if tools.is_scenery_on and not is_finished { faded } else { none }

  <g class="animals" opacity={@opacity}>children()</g>
}
