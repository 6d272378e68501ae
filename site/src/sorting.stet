// The tap that makes a family also decides which of the pen's lines are only scenery.
import ./drawing { Dot, Drawing, Stroke, has_same_lines }
import ./geometry { Point }
import ./ground { without_ground }
import ./pieces { joined_to }
import ./silhouette { Silhouette }
import ./touch { point_meant_by }

// Until the sheet as a whole has a body, a loop that's smaller than this is likelier to be an eye
// than an animal.
const smallest_animal = 200.0

// Gives a drawing its head, and turns the pen lines that aren't that animal's into scenery. It's
// none if the tap isn't on an animal.
pub fn with_head_tapped(drawing: Drawing, tap: Point) -> Drawing? {
  claim if result is some(sorted) { has_same_lines(sorted, drawing) }

  // What the child has made scenery stays scenery.
  claim if result is some(sorted) {
    every i, stroke in drawing.strokes { not stroke.is_scenery or sorted.strokes[i].is_scenery }
  }

  lines = drawing.outline()
  animal = joined_to(tap, without_ground(lines, tap))
  shape = try Silhouette.of(animal, tap)
  if shape.bounds.longest_side() < smallest_animal and Silhouette.of(lines, tap) is none {
    return none
  }

  // A near miss is judged by the animal alone, so that the scenery has no say in where the head is.
  head = Dot.near(try point_meant_by(tap, shape))

  // A line that's left out wasn't part of the outline at the tap, which makes it an addition. So if
  // Swap brings it back, it can't reopen a gap that was closed without it.
  strokes = drawing.strokes.map(stroke => {
    is_apart = stroke.ink.tip == :pen and not animal.has(stroke)
    if is_apart { Stroke { ..stroke, is_scenery: true, is_addition: true } } else { stroke }
  })

  Drawing { ..drawing, strokes, head }
}
