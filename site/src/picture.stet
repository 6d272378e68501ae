// The file that Save picture makes. The stage may be partway through something, so the finished
// family is drawn again, out of sight, for just as long as it takes to copy it.
import browser
import ./scene
import ./showing { InPicture }

pub action save() {
  skip if running

  await next_draw()
  svg = XMLSerializer().serialize_to_string(document.element("svg#finished"))
  Files.download(File([svg], "animal-family.svg", type: "image/svg+xml"))
}

// Its clips and masks have the same ids as the stage's, so it has to come after that on the page.
pub view Picture() {
  if not save.running { return }

  (some(animal), some(family)) = (scene.animal, scene.family) else return
  view = scene.framing

  <div hidden>
    <svg
      id="finished"
      viewBox="{view.left} {view.top} {view.width()} {view.height()}"
      role="img"
      aria-label={family.description()}
    >
      <InPicture animal={animal} family={family}/>
    </svg>
  </div>
}
