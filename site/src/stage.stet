// The paper, where the child draws and the family appears.
import browser
import ./artwork { Artwork }
import ./backdrop { Backdrop, Foreground }
import ./borders { borders_of }
import ./camera { Screen }
import ./examples { Example }
import ./geometry { Point, Rect }
import ./hand
import ./lines { Line, path_through, region_within }
import ./motion
import ./scene
import ./sheet
import ./showing { OnStage }
import ./tools
import ./walk

fn measure() {
  stage = document.element("svg#stage").get_bounding_client_rect()
  clearing = document.element("div.clearing").get_bounding_client_rect()
  scene.resize(Screen {
    width: stage.width,
    height: stage.height,
    above: clearing.top - stage.top,
    below: stage.bottom - clearing.bottom,
  })
}

fn under(event: PointerEvent) -> Point { scene.screen.point_at(motion.view, event.x, event.y) }

fn press(event: PointerEvent) {
  // The second half of a double tap on the head mustn't leave a blob of paint.
  is_too_soon = scene.has_family and motion.arrived_seconds < 0.4
  if event.button != 0 or is_too_soon { return }

  // The adult stands still to be drawn on, so that a mark lands where it was aimed.
  walk.stop()
  p = under(event)
  if not tools.is_scenery_on and scene.youngster_at(p) is some(index) { motion.tickle(index) }
  hand.press(event.id, p, motion.view)
}

pub view Stage() {
  <svg
    id="stage"
    viewBox="{motion.view.left} {motion.view.top} {motion.view.width()} {motion.view.height()}"
    role="img"
    aria-label={scene.family?.description() else "The paper"}
    on.mount={ResizeObserver(_ => measure()).observe(element)}
    on.pointerdown={press(event)}
    on.pointermove={hand.move(event.id, under(event))}
    on.pointerup={hand.release(event.id)}
    on.pointercancel={hand.cancel(event.id)}
    on.contextmenu={event.prevent_default()}
  >
    if scene.animal is some(animal) and scene.family is some(family) {
      <OnStage animal={animal} family={family}/>
    } else {
      <Sketch/>
    }
  </svg>

  // The style sheet lays this out between the prompt and the buttons, and the family stays in it.
  <div class="clearing" on.mount={ResizeObserver(_ => measure()).observe(element)}></div>
}

// The drawing by itself. A pale wash shows that its outline has closed.
view Sketch() {
  live inside = scene.shape.map(shape => region_within(borders_of(shape)))
  live dry_lines = hand.dry_strokes.map(stroke => Line.as_drawn(stroke))

  if @inside is none { <Suggestion view={motion.view}/> }
  <Backdrop dry={hand.dry_scenery} wet={hand.wet_scenery}/>
  <Foreground is_faded={tools.is_scenery_on}>
    if @inside is some(inside) {
      <path class="coat" d={inside} fill={sheet.drawing.coat.hex} opacity="0.3"/>
    }
    <Artwork
      number={0}
      inside={@inside}
      dry={@dry_lines}
      wet={hand.wet_strokes.map(stroke => Line.as_drawn(stroke))}
    />
  </Foreground>
}

// Until there's a body, the sheet has a faint animal on it, to trace or to take as a hint.
view Suggestion(view: Rect) {
  live outline = Example.anteater.drawing().outline()[0].points()
  live scale = min(view.width() / 2300.0, view.height() / 1250.0)

  <path
    class="suggestion"
    d={path_through(@outline)}
    transform="translate({view.center().x} {view.center().y}) scale({@scale}) translate(-1000 -700)"
  />
}
