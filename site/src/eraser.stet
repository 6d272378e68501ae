// The eraser takes whole strokes.
import ./drawing { Stroke, Tip, in_scenery, on_animal }
import ./geometry { Point, is_in_reach, points_along }
import ./silhouette { Silhouette }
import ./touch { touches }

const radius = 16.0

// How far the eraser may be from the middle of a line, and still touch it.
pub fn reach(tip: Tip) -> F64 { radius + tip.width / 2.0 }

// The strokes that the eraser touches on its way from one point to another. If the outline has a
// `shape`, paint shows only inside that, and can't be touched anywhere else.
pub fn touched(strokes: [Stroke], shape: Silhouette?, from: Point, to: Point) -> List<Stroke> {
  whole_way = points_along([from, to], radius)
  over_paint = whole_way.filter(p => if shape is some(it) { touches(p, it) } else { true })
  strokes.filter(stroke => {
    line = stroke.points()
    way = if stroke.ink.tip == :brush { over_paint } else { whole_way }
    way.any(p => is_in_reach(p, line, reach(stroke.ink.tip)))
  })
}

// A stripe often runs up to the outline, and losing that would break up the family. So the outline
// goes only if the eraser touched nothing else.
pub fn remaining(strokes: [Stroke], touched: [Stroke]) -> List<Stroke> {
  claim every stroke in strokes {
    if not touched.has(stroke) { result.has(stroke) }
  }

  claim every stroke in touched {
    if not stroke.is_outline() { not result.has(stroke) }
  }

  claim if touched.any(stroke => not stroke.is_outline()) {
    every stroke in strokes {
      if stroke.is_outline() { result.has(stroke) }
    }
  }

  claim if touched.all(stroke => stroke.is_outline()) {
    result == strokes.filter(stroke => not touched.has(stroke))
  }

  // The family is drawn from what remains, so that has nothing new, and is all of it between rubs.
  claim result == strokes.filter(stroke => result.has(stroke))
  claim if touched.is_empty() { result == strokes }

  // A rub on one side of the Scenery switch leaves the other side as it was.
  claim if touched.all(stroke => stroke.is_scenery) { on_animal(result) == on_animal(strokes) }
  claim if not touched.any(stroke => stroke.is_scenery) {
    in_scenery(result) == in_scenery(strokes)
  }

  spares_outline = touched.any(stroke => not stroke.is_outline())
  strokes.filter(stroke => spares_outline and stroke.is_outline() or not touched.has(stroke))
}
