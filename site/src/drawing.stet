// What the child has drawn. It's all that the page saves, and the family is worked out from it.
import json { Json }
import ./geometry { Point, Rect, distance, point }

const farthest = 10_000

// A pointer reports far more positions than a smooth line needs.
const shortest_step = 6.0

const widest_tap = 24.0

pub type Coordinate = Int where -farthest <= it <= farthest

pub data Dot { x: Coordinate, y: Coordinate }

pub fn Dot.near(p: Point) -> Dot {
  Dot {
    x: p.x.round().to_int_clamped(-farthest, farthest),
    y: p.y.round().to_int_clamped(-farthest, farthest),
  }
}

pub fn Dot.point(self) -> Point { point(F64(@x), F64(@y)) }

pub table Color | label: Str | hex: Literal {
  ink           | "Black"    | "#33292b"
  white         | "White"    | "#fffaf0"
  gray          | "Gray"     | "#a3a9b8"
  brown         | "Brown"    | "#8a5a3c"
  sand          | "Sand"     | "#cfa878"
  yellow        | "Yellow"   | "#f9cb4a"
  orange        | "Orange"   | "#f28c38"
  red           | "Red"      | "#e0483e"
  pink          | "Pink"     | "#f59fb8"
  purple        | "Purple"   | "#9268c9"
  blue          | "Blue"     | "#4a9be0"
  green         | "Green"    | "#3fa37a"
}

// The pen draws the outline, which gives the animal its shape. The others make markings.
pub table Tip | width: F64 {
  pen         | 14.0
  crayon      | 14.0
  brush       | 54.0
  eye         | 46.0
}

pub data Ink { tip: Tip, color: Color }

// An addition is a pen line that wasn't part of the outline when the head was tapped. Scenery is
// shown once, and belongs to nobody.
pub data Stroke { ink: Ink, dots: List<Dot>, is_addition: Bool = false, is_scenery: Bool = false }
  where dots.size >= 1

pub fn Stroke.is_outline(self) -> Bool { @ink.tip == :pen and not @is_scenery }

pub fn Stroke.points(self) -> List<Point> { @dots.map(dot => dot.point()) }

// Goes round the middle of the line, and not its edges.
pub fn Stroke.bounds(self) -> Rect { Rect.around(@points()) else panic("a stroke has a dot") }

pub fn bounds_of(strokes: [Stroke]) -> Rect? {
  Rect.around(strokes.flat_map(stroke => stroke.points()))
}

pub fn on_animal(strokes: [Stroke]) -> List<Stroke> {
  strokes.filter(stroke => not stroke.is_scenery)
}

pub fn in_scenery(strokes: [Stroke]) -> List<Stroke> { strokes.filter(stroke => stroke.is_scenery) }

pub fn Stroke.extend_to(edit self, p: Point) {
  last = @dots[@dots.size - 1]
  dot = Dot.near(p)
  if distance(last.point(), dot.point()) >= shortest_step { @dots.push(dot) }
}

// A press that hardly moved. Small hands wobble, so it may have a few dots.
pub fn Stroke.is_tap(self) -> Bool {
  @dots.all(dot => distance(dot.point(), @dots[0].point()) <= widest_tap)
}

// The relatives are drawn from the first of these lists, and the scenery from the second.
pub proof fn each_stroke_is_shown_once(strokes: [Stroke]) {
  claim is_permutation(on_animal(strokes) + in_scenery(strokes), strokes)
}

pub data Drawing { strokes: List<Stroke> = [], head: Dot? = none, coat: Color = :sand }
pub Drawing is Json

pub fn Drawing.outline(self) -> List<Stroke> {
  claim result == on_animal(@strokes).filter(stroke => stroke.ink.tip == :pen)

  @strokes.filter(stroke => stroke.is_outline())
}

pub fn Drawing.adding(self, stroke: Stroke) -> Drawing {
  claim result.head == @head and result.coat == @coat
  claim if stroke.is_scenery { on_animal(result.strokes) == on_animal(@strokes) }
  claim if not stroke.is_scenery { in_scenery(result.strokes) == in_scenery(@strokes) }

  is_addition = stroke.ink.tip == :pen and @head is not none
  Drawing { ..self, strokes: @strokes + [Stroke { ..stroke, is_addition }] }
}

// Nothing has been lost, doubled, bent or put in another order, and only pen lines have changed.
pub spec fn has_same_lines(after: Drawing, before: Drawing) -> Bool {
  after.coat == before.coat
    and after.strokes.size == before.strokes.size
    and every i, stroke in before.strokes {
      after.strokes[i].ink == stroke.ink
        and after.strokes[i].dots == stroke.dots
        and (stroke.ink.tip == :pen or after.strokes[i] == stroke)
    }
}
