// The child's earlier drawings. One is put here whenever another takes its place on the sheet.
import page
import storage
import ./drawing { Drawing }
import ./examples { Example }

// Each key begins with the time at which its drawing was put away.
live saved = storage.records<Drawing>("shelf")

// The oldest is first.
pub live drawings = @saved.all.keys().sorted().map(key => @saved.all[key])

pub fn keep(drawing: Drawing) {
  is_example = Example.all.any(example => example.drawing() == drawing)
  if drawing.strokes.is_empty() or is_example or @drawings.has(drawing) { return }
  @saved.set("{Clock.now().ms().zero_pad(15)} {page.uuid()}", drawing)
}
