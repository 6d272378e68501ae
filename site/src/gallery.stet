// A dialog of animals to start from: the ready-made ones, and the child's earlier drawings.
import widgets/dialog
import ./artwork { Artwork }
import ./drawing { Drawing }
import ./examples { Example }
import ./geometry { Rect }
import ./lines { Line, region_within }
import ./shelf
import ./silhouette { Silhouette }

// The thumbnails are numbered from here, to keep clear of the family's numbers.
const first_number = 100

// A thumbnail takes a moment to work out, so a long shelf is shown this many at a time.
const batch = 9

pub view Gallery(on.pick: Drawing, on.close) {
  var most_shown = batch
  live oldest_shown = max(shelf.drawings.size - @most_shown, 0)

  <dialog.Dialog class="light" aria-label="Pick an animal" on.close={on.close()}>
    <h2>"Pick an animal to decorate"</h2>
    <div class="examples">
      for example in Example.all {
        <button class="plain" on.click={on.pick(example.drawing())}>
          <Thumbnail number={Int(example)} drawing={example.drawing()}/>{example.label}
        </button>
      }
      for i in reverse @oldest_shown..shelf.drawings.size {
        drawing = shelf.drawings.get(i) else continue
        <button class="plain" on.click={on.pick(drawing)}>
          <Thumbnail number={Example.all.size + i} drawing={drawing}/>"My drawing {i + 1}"
        </button>
      }
    </div>
    if @oldest_shown > 0 {
      <button on.click={@most_shown += batch}>"Older drawings"</button>
    }
    <button on.click={on.close()}>"Never mind"</button>
  </dialog.Dialog>
}

view Thumbnail(number: Int, drawing: Drawing) {
  live inside =
    Silhouette.of(drawing.outline()).map(shape => region_within(shape.borders(_ => true)))
  live inked = Rect.around(drawing.strokes.flat_map(stroke => stroke.points()))

  frame = @inked?.padded(40.0) else return

  <svg viewBox="{frame.left} {frame.top} {frame.width()} {frame.height()}" aria-hidden="true">
    if @inside is some(inside) { <path d={inside} fill={drawing.coat.hex}/> }
    <Artwork
      number={first_number + number}
      inside={@inside}
      dry={drawing.strokes.map(stroke => Line.as_drawn(stroke))}
      wet={[]}
      scale={0.3}
    />
  </svg>
}
