// A dialog of animals to start from: the ready-made ones, and the child's earlier drawings.
import icons { Icon }
import widgets/dialog
import ./artwork { Artwork, Scenery }
import ./borders { borders_of }
import ./drawing { Drawing, bounds_of, in_scenery, on_animal }
import ./examples { Example }
import ./lines { Line, path_through, region_within }
import ./shelf { Kept }
import ./silhouette { Silhouette }

// The thumbnails are numbered from here, to keep clear of the family's numbers.
const first_number = 100

// A thumbnail takes a moment to work out, so a long shelf is shown this many at a time.
const batch = 9

const slowest_double_tap = 700ms

// The question holds its own copy, so that nothing in another tab can change what it's about.
var in_question: Kept? = none
var is_yes: Bool? = none

// Shows a drawing, and waits to hear whether it may be deleted.
pub fn may_delete(kept: Kept) -> Bool {
  @in_question = kept
  @is_yes = none
  await until @is_yes is not none
  @in_question = none
  @is_yes == true
}

action ask_to_delete(kept: Kept) {
  skip if running

  if not await may_delete(kept) { return }
  shelf.delete(kept)

  // The button that had the focus has gone, so the nearest one like it takes over.
  older = shelf.all.count(other => other.id < kept.id)
  Window.focus(if shelf.all.is_empty() { "never-mind" } else { "delete-{max(older, 1)}" })
}

pub view Gallery(on.pick: Drawing, on.close) {
  var most_shown = batch
  live oldest_shown = max(shelf.all.size - @most_shown, 0)

  <dialog.Dialog class="light" aria-label="Pick an animal" on.close={on.close()}>
    <h2>"Pick an animal to decorate"</h2>
    <div class="examples">
      for example in Example.all {
        <button class="plain animal" on.click={on.pick(example.drawing())}>
          <Thumbnail number={Int(example)} drawing={example.drawing()}/>{example.label}
        </button>
      }
      for i, kept in shelf.all[@oldest_shown..].reversed() {
        number = shelf.all.size - i
        <div class="kept">
          <button class="plain animal" on.click={on.pick(kept.drawing)}>
            <Thumbnail number={Example.all.size + number} drawing={kept.drawing}/>
            "My drawing {number}"
          </button>
          <button
            id="delete-{number}"
            class="ghost"
            aria-label="Delete My drawing {number}"
            on.click={ask_to_delete(kept)}
          >
            <Icon name={icons.trash_2}/>"Delete"
          </button>
        </div>
      }
    </div>
    if @oldest_shown > 0 {
      <button on.click={@most_shown += batch}>"Older drawings"</button>
    }
    <button id="never-mind" on.click={on.close()}>"Never mind"</button>
  </dialog.Dialog>
  if @in_question is some(kept) {
    <Question drawing={kept.drawing} on.answer={@is_yes = value}/>
  }
}

view Question(drawing: Drawing, on.answer: Bool) {
  var takes_taps = false

  // An answer may come up under the finger. Stet drops a second tap only if it's quick and close.
  task outlast_double_tap {
    await next_draw()
    await sleep(slowest_double_tap)
    @takes_taps = true
  }

  <dialog.AlertDialog
    class="light question"
    aria-label="Delete this drawing?"
    on.close={on.answer(false)}
  >
    <h2>"Delete this drawing?"</h2>
    <Thumbnail number={Example.all.size} drawing={drawing}/>
    <p>"It will be gone from Animals for good."</p>
    <div class="answers" class.early={not @takes_taps}>
      <button autofocus on.click={on.answer(false)}>"Keep it"</button>
      <button class="danger" on.click={on.answer(true)}>"Yes, delete it"</button>
    </div>
  </dialog.AlertDialog>
}

view Thumbnail(number: Int, drawing: Drawing) {
  live shape = Silhouette.of(drawing.outline(), drawing.head?.point())
  live inside = @shape.map(shape => region_within(borders_of(shape)))
  live sticks = (@shape?.sticks() else []).map(stick => path_through(stick))
  live inked = bounds_of(drawing.strokes)

  frame = @inked?.padded(40.0) else return

  <svg
    class="thumbnail"
    viewBox="{frame.left} {frame.top} {frame.width()} {frame.height()}"
    aria-hidden="true"
  >
    <Scenery dry={in_scenery(drawing.strokes).map(stroke => Line.as_drawn(stroke))} scale={0.3}/>
    if @inside is some(inside) { <path d={inside} fill={drawing.coat.hex}/> }
    <Artwork
      number={first_number + number}
      inside={@inside}
      sticks={@sticks}
      dry={on_animal(drawing.strokes).map(stroke => Line.as_drawn(stroke))}
      wet={[]}
      scale={0.3}
    />
  </svg>
}
