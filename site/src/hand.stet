// What the child's hand is doing, from pressing on the paper to letting go.
import ./drawing { Dot, Drawing, Ink, Stroke }
import ./geometry { Point }
import ./scene
import ./sheet

// The pointer that's drawing. Any other, such as a resting palm, is ignored.
var pointer: Int? = none

pub var wet_stroke: Stroke? = none

pub fn press(id: Int, p: Point) {
  if @pointer is some(other) and other != id { return }
  @pointer = id
  @wet_stroke = Stroke { ink: Ink { tip: :pen, color: :ink }, dots: [Dot.near(p)] }
}

pub fn move(id: Int, p: Point) {
  if @pointer != id { return }
  if edit @wet_stroke is some(stroke) { stroke.extend_to(p) }
}

pub fn release(id: Int) {
  if @pointer != id { return }
  if @wet_stroke is some(stroke) { finish(stroke) }
  drop()
}

// Until there's a family, a tap on the animal says where its head is.
fn finish(stroke: Stroke) {
  if scene.animal is none and stroke.is_tap() and scene.is_on_animal(stroke.dots[0].point()) {
    sheet.replace(Drawing { ..sheet.drawing, head: stroke.dots[0] })
  } else {
    sheet.replace(Drawing { ..sheet.drawing, strokes: sheet.drawing.strokes + [stroke] })
  }
}

pub fn cancel(id: Int) {
  if @pointer == id { drop() }
}

// Abandons whatever was being drawn.
pub fn drop() {
  @pointer = none
  @wet_stroke = none
}
