// A dialog of ready-made animals to start from.
import widgets/dialog
import ./examples { Example }
import ./artwork { Artwork }
import ./lines { Line, region_within }
import ./silhouette { Silhouette }

// The thumbnails are numbered from here, to keep clear of the family's numbers.
const first_number = 100

pub view Gallery(on.pick: Example, on.close) {
  <dialog.Dialog class="light" aria-label="Pick an animal" on.close={on.close()}>
    <h2>"Pick an animal to decorate"</h2>
    <div class="examples">
      for example in Example.all {
        <button class="plain" on.click={on.pick(example)}>
          <Thumbnail example={example}/>{example.label}
        </button>
      }
    </div>
    <button on.click={on.close()}>"Never mind"</button>
  </dialog.Dialog>
}

view Thumbnail(example: Example) {
  live drawing = example.drawing()
  live shape = Silhouette.of(@drawing.outline()) else panic("every example has a body")
  live inside = region_within(@shape.borders(_ => true))
  live frame = @shape.bounds.padded(40.0)

  <svg viewBox="{@frame.left} {@frame.top} {@frame.width()} {@frame.height()}" aria-hidden="true">
    <path d={@inside} fill={@drawing.coat.hex}/>
    <Artwork
      number={first_number + Int(example)}
      inside={@inside}
      dry={@drawing.strokes.map(stroke => Line.as_drawn(stroke))}
      wet={[]}
      scale={0.3}
    />
  </svg>
}
