// The child's earlier drawings. One is put here whenever another takes its place on the sheet.
import page
import storage
import ./drawing { Drawing }
import ./examples { Example }

// An id is never used for another drawing, whereas a place in the list may change at any moment.
pub data Kept { key id: Text, drawing: Drawing }

// Each id begins with the time at which its drawing was put away.
live saved = storage.records<Drawing>("shelf")

// The oldest is first.
pub live all = @saved.all.keys().sorted().map(id => Kept { id, drawing: @saved.all[id] })

pub fn keep(drawing: Drawing) {
  is_example = Example.all.any(example => example.drawing() == drawing)
  is_kept = @all.any(kept => kept.drawing == drawing)
  if drawing.strokes.is_empty() or is_example or is_kept { return }
  @saved.set("{Clock.now().ms().zero_pad(15)} {page.uuid()}", drawing)
}

// It does nothing if another tab has deleted it already.
pub fn delete(kept: Kept) { @saved.remove(kept.id) }
