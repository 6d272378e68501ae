// Swap moves one pen line from the grown-up to the scenery, or from the scenery to the grown-up.
import ./drawing { Drawing, Stroke, has_same_lines }
import ./eraser
import ./geometry { Point, distance, nearest_on_line }
import ./viability { has_family }

// Why a swap would end the family. A line that's far off leaves the body too thin for its drawing.
pub type Refusal = needed | too_far

// The line keeps its place among the strokes, so a second swap undoes the first exactly.
pub fn swapped(drawing: Drawing, tap: Point) -> Drawing {
  claim if succeeds {
    has_same_lines(result, drawing) and result.head == drawing.head
  }

  claim if succeeds {
    every i, stroke in drawing.strokes {
      (result.strokes[i].is_scenery != stroke.is_scenery)
        == (tapped_line(drawing.strokes, tap) == i)
    }
  }

  claim if succeeds and has_family(drawing) { has_family(result) }
  claim if fails {
    has_family(drawing)
      and tapped_line(drawing.strokes, tap) is some(at)
      and not has_family(with_side_changed(drawing, at))
  }

  at = tapped_line(drawing.strokes, tap) else return drawing
  changed = with_side_changed(drawing, at)
  if not has_family(changed) and has_family(drawing) {
    fail if drawing.strokes[at].is_scenery { Refusal.too_far } else { Refusal.needed }
  }

  changed
}

fn with_side_changed(take drawing: Drawing, at: Int) -> Drawing {
  drawing.strokes[at].is_scenery = not drawing.strokes[at].is_scenery
  drawing
}

// The place of the nearest pen line that's in reach. Of equals, it's the one on top: the grown-up's
// lines lie over the scenery, and later lines over earlier ones.
fn tapped_line(strokes: [Stroke], tap: Point) -> Int? {
  claim if result is some(at) { 0 <= at < strokes.size and strokes[at].ink.tip == :pen }
  claim if result is some(at) { miss(strokes[at], tap) is not none }
  claim every i, other in strokes {
    if other.ink.tip == :pen and miss(other, tap) is some(its_miss) {
      result is some(at)
        and miss(strokes[at], tap) is some(least)
        and (least < its_miss or least == its_miss and not lies_over(other, i, strokes[at], at))
    }
  }

  var best: (Int, Bool, Int)? = none
  for i, stroke in strokes {
    invariant if best is some((least, is_scenery, place)) {
      0 <= -place < i
        and strokes[-place].ink.tip == :pen
        and miss(strokes[-place], tap) == least
        and strokes[-place].is_scenery == is_scenery
    }

    invariant every j in 0..i {
      if strokes[j].ink.tip == :pen and miss(strokes[j], tap) is some(its_miss) {
        best is some(found) and found <= (its_miss, strokes[j].is_scenery, -j)
      }
    }

    if stroke.ink.tip != :pen { continue }
    rank = (miss(stroke, tap) else continue, stroke.is_scenery, -i)
    best = min(best else rank, rank)
  }

  -(try best).2
}

spec fn lies_over(stroke: Stroke, place: Int, other: Stroke, other_place: Int) -> Bool {
  if stroke.is_scenery == other.is_scenery { place > other_place } else { other.is_scenery }
}

// How far a tap is from a line that's in reach. It's in whole hundredths, so that two lines along
// the same way are equally near, however their sums were rounded.
fn miss(stroke: Stroke, tap: Point) -> Int? {
  away = distance(try nearest_on_line(tap, stroke.points()), tap)
  if away <= eraser.reach(stroke.ink.tip) { (100.0 * away).round().to_int() } else { none }
}
