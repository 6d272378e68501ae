// The drawing, which is kept in the browser, and its history.
import storage
import extra/undo
import ./drawing { Drawing, in_scenery, on_animal }
import ./examples { Example }

const undo_steps = 200

var history = undo.History<Drawing>.new(max_steps: undo_steps)

// A first visit shows the anteater. Undo mustn't erase what was drawn in another tab.
live saved =
  storage.slot("drawing", Example.anteater.drawing(), on.outside_change: @history.clear())

pub live drawing = @saved.value
pub live animal_strokes = on_animal(@drawing.strokes)
pub live scenery = in_scenery(@drawing.strokes)
pub live can_undo = @history.can_undo()
pub live can_redo = @history.can_redo()

// Changes the drawing, as one step that can be undone.
pub fn replace(next: Drawing) {
  if next == @drawing { return }
  @history.record(@drawing)
  @saved.set(next)
}

pub fn undo() {
  var earlier = copy @drawing
  if @history.undo(edit earlier) { @saved.set(earlier) }
}

pub fn redo() {
  var later = copy @drawing
  if @history.redo(edit later) { @saved.set(later) }
}
