// The paper, where the child draws and the family appears.
import browser
import ./animal { Animal }
import ./family { Family }
import ./figure { Artwork, Relative }
import ./geometry { Point }
import ./hand
import ./likeness { pin_strokes }
import ./lines { Line, region_within }
import ./pose { Pose }
import ./scene
import ./scenery { Scenery, Shadow }
import ./sheet

fn measure(stage: Element) {
  box = stage.get_bounding_client_rect()
  scene.resize(box.width, box.height)
}

fn under(event: PointerEvent) -> Point { scene.screen.point_at(scene.view, event.x, event.y) }

pub view Stage() {
  <svg
    id="stage"
    viewBox="{scene.view.left} {scene.view.top} {scene.view.width()} {scene.view.height()}"
    role="img"
    aria-label={
      if scene.family is some(family) {
        "A grown-up animal with {family.young.size} young"
      } else {
        "The paper"
      }
    }
    on.mount={ResizeObserver(_ => measure(element)).observe(element)}
    on.pointerdown={if event.button == 0 { hand.press(event.id, under(event)) }}
    on.pointermove={hand.move(event.id, under(event))}
    on.pointerup={hand.release(event.id)}
    on.pointercancel={hand.cancel(event.id)}
  >
    if scene.animal is some(animal) and scene.family is some(family) {
      <Portrait animal={animal} family={family}/>
    } else {
      <Sketch/>
    }
  </svg>
}

// The drawing by itself. A pale wash shows that its outline has closed.
view Sketch() {
  live inside = scene.shape.map(shape => region_within(shape.borders(_ => true)))
  live dry_lines = hand.dry_strokes.map(stroke => Line.as_drawn(stroke))

  if @inside is some(inside) {
    <path class="coat" d={inside} fill={sheet.drawing.coat.hex} opacity="0.3"/>
  }
  <Artwork
    number={0}
    inside={@inside}
    dry={@dry_lines}
    wet={hand.wet_strokes.map(stroke => Line.as_drawn(stroke))}
  />
}

view Portrait(animal: Animal, family: Family) {
  live dry = pin_strokes(hand.dry_strokes, animal.lattice)
  live wet = pin_strokes(hand.wet_strokes, animal.lattice)
  live bounds = animal.anatomy.shape.bounds

  <Scenery view={scene.view} horizon={@bounds.bottom - 0.22 * @bounds.height()}/>
  <Shadow under={@bounds}/>
  <Relative
    number={0}
    animal={animal}
    net={animal.adult}
    pose={Pose.unmoved(@bounds.center())}
    dry={@dry}
    wet={@wet}
    coat={sheet.drawing.coat}
  />
  for i, one in family.young key i {
    is_baby = i == family.young.size - 1
    if not is_baby or family.ride is none { <Shadow under={one.placed_bounds()}/> }
    <Relative
      number={i + 1}
      animal={animal}
      net={one.net}
      pose={one.pose}
      youth={one.youth}
      dry={@dry}
      wet={@wet}
      coat={sheet.drawing.coat}
    />
  }
}
