// What's worked out from the drawing, and how it's framed. Finding the parts takes a moment, so it
// depends on the outline and the head alone, and a new marking doesn't set it off.
import storage
import ./anatomy { Anatomy }
import ./animal { Animal }
import ./baby_size { BabySize }
import ./camera { Screen, widened }
import ./drawing { bounds_of }
import ./family { Family, YoungCount }
import ./geometry { Point }
import ./sheet
import ./silhouette { Silhouette }
import ./touch { touches }
import ./viability

pub var screen = Screen { width: 1200.0, height: 600.0 }

live saved_count = storage.slot<YoungCount>("young", 3)
pub live young_count = @saved_count.value

live saved_size = storage.slot("baby_size", BabySize.usual)
pub live baby_size = @saved_size.value

live outline = sheet.drawing.outline()
live head = sheet.drawing.head?.point()
live inked = bounds_of(sheet.animal_strokes)

pub live shape = Silhouette.of(@outline, @head)
pub live is_too_thin = @shape is none and viability.is_too_thin(@outline)
pub live animal = find_animal()

// This is viability.stet's `has_family` for the drawing on the sheet, whose shape is known already.
pub live has_family = @animal is not none

pub live family =
  @animal.map(found => Family.of(found, @young_count, @screen.aspect(), size: @baby_size))

// The part of the paper that the stage should show.
pub live framing = widened(@animal_framing, sheet.scenery)

live animal_framing = if @animal is some(animal) and @family is some(family) {
  @screen.family_view(family.bounds_with_marks(animal, sheet.animal_strokes))
} else {
  @screen.sheet_view(@inked)
}

fn find_animal() -> Animal? {
  tap = try @head
  Animal.of(try Anatomy.find(try @shape, tap))
}

pub fn is_on_animal(p: Point) -> Bool { @shape is some(shape) and touches(p, shape) }

pub fn youngster_at(p: Point) -> Int? {
  if is_on_animal(p) { return none }
  (try @family).young.find_where(one => one.placed_bounds().has(p))
}

pub fn add_young(more: Int) {
  @saved_count.set(YoungCount.of(@young_count + more) else return)
}

pub fn next_baby_size() { @saved_size.set(@baby_size.next()) }

pub fn resize(measured: Screen) {
  if measured.width > 0.0 and measured.height > 0.0 { @screen = measured }
}
