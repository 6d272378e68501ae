// The one sentence above the drawing, which says what to do next.
import ./family { Family }
import ./hand
import ./scene
import ./sheet
import ./swap { Refusal }
import ./tools { Tool }

pub view Prompt() {
  <p class="prompt" role="status">
    if hand.reminder is some(:refused(refusal)) {
      {why_not(refusal)}
    } else if tools.is_scenery_on {
      {for_scenery(tools.tool)}
    } else if scene.family is some(family) {
      {while_decorating(family)}
    } else {
      {while_sketching()}
    }
  </p>
}

table why_not(refusal: Refusal) -> Str {
  :needed  => "That line can't be scenery. There'd be no family without it!"
  :too_far => "That line has to stay scenery. It's so far off that there'd be no family!"
}

fn for_scenery(tool: Tool) -> Text {
  match tool {
    :eraser => "Rub a line of the scenery to take it away."
    :swap => tool.hint
    else => "This is scenery. Add a sun, a pond or your name!"
  }
}

fn while_sketching() -> Text {
  if sheet.animal_strokes.is_empty() { return "Draw a big grown-up animal, from the side." }
  if tools.tool == :eraser { return "Rub a line to take it away." }
  if hand.reminder == :too_thin or scene.is_too_thin {
    return "It's too thin to have a family. Make it fatter!"
  }

  if scene.shape is none { return "Keep going! Join up the line to give it a body." }
  "All drawn? Tap its head!"
}

fn while_decorating(family: Family) -> Text {
  if hand.reminder == :stray {
    return "The young ones copy the grown-up, so draw on the big one, or switch on Scenery!"
  }

  // The brush is in hand when a family arrives, and the other three can take its seat away.
  if family.ride is none and tools.tool is :brush | :pen | :eraser | :head {
    return "Its back is too short to ride on, so the baby walks."
  }

  tools.tool.hint
}
