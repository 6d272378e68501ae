// The paper, where the child draws and the family appears.
import browser
import ./camera { Screen }
import ./figure { Strokes }
import ./geometry { Point, Rect }
import ./hand
import ./lines { Line }
import ./sheet

var screen = Screen { width: 1200.0, height: 600.0 }

live view =
  @screen.sheet_view(Rect.around(sheet.drawing.strokes.flat_map(stroke => stroke.points())))

fn measure(stage: Element) {
  box = stage.get_bounding_client_rect()
  if box.width > 0.0 and box.height > 0.0 {
    @screen = Screen { width: box.width, height: box.height }
  }
}

fn under(event: PointerEvent) -> Point { @screen.point_at(@view, event.x, event.y) }

pub view Stage() {
  live dry_lines = sheet.drawing.strokes.map(stroke => Line.as_drawn(stroke))

  <svg
    id="stage"
    viewBox="{@view.left} {@view.top} {@view.width()} {@view.height()}"
    role="img"
    aria-label="The paper"
    on.mount={ResizeObserver(_ => measure(element)).observe(element)}
    on.pointerdown={if event.button == 0 { hand.press(event.id, under(event)) }}
    on.pointermove={hand.move(event.id, under(event))}
    on.pointerup={hand.release(event.id)}
    on.pointercancel={hand.cancel(event.id)}
  >
    <Strokes lines={@dry_lines}/>
    if hand.wet_stroke is some(stroke) { <Strokes lines={[Line.as_drawn(stroke)]}/> }
  </svg>
}
