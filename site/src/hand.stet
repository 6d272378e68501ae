// What the child's hand is doing, from pressing on the paper to letting go.
import ./drawing { Dot, Drawing, Ink, Stroke, Tip, in_scenery, on_animal }
import ./eraser
import ./geometry { Point, Rect }
import ./pieces { joined_to }
import ./scene
import ./sheet
import ./silhouette { Silhouette }
import ./sorting { with_head_tapped }
import ./stray { is_stray }
import ./swap { Refusal, swapped }
import ./tools
import ./touch { point_meant_by }
import ./viability { has_family, is_too_thin }

// A rub keeps the strokes that it has touched, and not their places, which another tab may change.
type Work =
  | draw(Stroke)
  | rub(last: Point, touched: List<Stroke>)
  | fill
  | move_head(Dot)
  | swap(Point)

// Only one pointer works at a time. Any other, such as a resting palm, is ignored. The view
// keeps still until it's done.
type Gesture { pointer: Int, view: Rect, work: Work }

var gesture: Gesture? = none

pub type Reminder = stray | too_thin | refused(Refusal)

// Why the last thing that the hand did came to nothing. The prompt says so for a few seconds.
pub var reminder: Reminder? = none

pub live is_busy = @gesture is not none

// The stroke that's still being drawn, if there is one.
live wet: List<Stroke> = if @gesture?.work is some(:draw(stroke)) { [stroke] } else { [] }

pub live wet_strokes = on_animal(@wet)
pub live wet_scenery = in_scenery(@wet)

live touched: List<Stroke> = if @gesture?.work is some(:rub(_, strokes)) { strokes } else { [] }

// The finished strokes, less any that the eraser is about to take.
pub live dry_strokes = eraser.remaining(sheet.animal_strokes, @touched)
pub live dry_scenery = eraser.remaining(sheet.scenery, @touched)

pub fn press(pointer: Int, p: Point, view: Rect) {
  if @gesture is some(gesture) and gesture.pointer != pointer { return }
  @gesture = work_at(p, view).map(work => Gesture { pointer, view, work })
}

fn work_at(p: Point, view: Rect) -> Work? {
  if tools.tool.tip is some(tip) {
    return :draw(Stroke {
      ink: Ink { tip, color: try tools.color },
      dots: [Dot.near(inked_at(p, tip, view))],
      is_scenery: tools.is_scenery_on,
    })
  }

  if tools.tool == :eraser { return :rub(p, rubbed(p, p)) }
  if tools.tool == :swap { return :swap(p) }
  if tools.tool == :head { return :move_head(try head_tool_target(p)) }
  if scene.is_on_animal(p) { :fill } else { none }
}

// A head that has a wide gap is no part of the shape until it's tapped, so it's closed afresh.
fn head_tool_target(tap: Point) -> Dot? {
  shape = try Silhouette.of(sheet.drawing.outline(), tap)
  Dot.near(try point_meant_by(tap, shape))
}

// Scenery stops short of the edge, or the view would have to widen to show the line's whole width.
fn inked_at(p: Point, tip: Tip, view: Rect) -> Point {
  if tools.is_scenery_on { view.padded(-tip.width / 2.0 - 1.0).nearest(p) } else { p }
}

fn rubbed(from: Point, to: Point) -> List<Stroke> {
  if tools.is_scenery_on { return eraser.touched(sheet.scenery, none, from, to) }
  eraser.touched(sheet.animal_strokes, scene.shape, from, to)
}

pub fn move(pointer: Int, p: Point) {
  if edit @gesture is some(gesture) and gesture.pointer == pointer {
    match edit gesture.work {
      :draw(stroke) => if stroke.ink.tip != :eye {
        stroke.extend_to(inked_at(p, stroke.ink.tip, gesture.view))
      }
      :rub(last, touched) => {
        for stroke in rubbed(last, p) { touched.push_unique(stroke) }

        last = p
      }
      :fill | :move_head(_) | :swap(_) => {}
    }
  }
}

pub fn release(pointer: Int) {
  if @gesture is some(gesture) and gesture.pointer == pointer {
    finish(gesture.work)
    drop()
  }
}

pub fn cancel(pointer: Int) {
  if @gesture?.pointer == pointer { drop() }
}

// Abandons whatever was being done.
pub fn drop() { @gesture = none }

fn finish(work: Work) {
  drawing = sheet.drawing
  match work {
    :draw(stroke) => finish_stroke(stroke)
    :rub(_, touched) => sheet.replace(rubbed_out(drawing, touched))
    :fill => sheet.replace(Drawing { ..drawing, coat: tools.color_of(:fill) else drawing.coat })
    :move_head(head) => sheet.replace(Drawing { ..drawing, head })
    :swap(tap) => finish_swap(tap)
  }
}

fn finish_stroke(stroke: Stroke) {
  if stroke.is_scenery {
    keep(stroke)
  } else if scene.has_family {
    if has_strayed(stroke) { remind(:stray) } else { keep(stroke) }
  } else if stroke.is_tap() {
    try_for_family(stroke)
  } else {
    keep(stroke)
  }
}

fn keep(stroke: Stroke) { sheet.replace(sheet.drawing.adding(stroke)) }

fn has_strayed(stroke: Stroke) -> Bool {
  scene.shape is some(shape) and is_stray(stroke, sheet.animal_strokes, shape)
}

// Until there's a family, a tap on an animal says where its head is. Any other tap is only a dot.
fn try_for_family(dot: Stroke) {
  tap = dot.dots[0].point()
  if with_head_tapped(sheet.drawing, tap) is some(tapped) {
    sheet.replace(tapped)
    tools.pick_for_new_family()
    return
  }

  // The prompt goes by the whole sheet, which may have a fat sun beside a thin animal.
  if is_too_thin(joined_to(tap, sheet.drawing.outline())) { remind(:too_thin) }
  keep(dot)
}

// A head that has been rubbed away is forgotten, or the next outline to pass over its place would
// get a family before it was finished.
fn rubbed_out(drawing: Drawing, touched: [Stroke]) -> Drawing {
  rest = Drawing { ..drawing, strokes: eraser.remaining(drawing.strokes, touched) }
  if touched.all(stroke => stroke.is_scenery) or has_family(rest) {
    rest
  } else {
    Drawing { ..rest, head: none }
  }
}

fn finish_swap(tap: Point) {
  forget_reminder()
  sheet.replace(swapped(sheet.drawing, tap)) catch refusal { remind(:refused(refusal)) }
}

action remind(reason: Reminder) {
  restart if running

  @reminder = reason
  await sleep(3s)
  @reminder = none
}

pub fn forget_reminder() { @reminder = none }
