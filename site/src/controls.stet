// The buttons that lie on the grass, once there's a family.
import icons { Icon }
import ./family { most_young }
import ./parts
import ./scene
import ./walk

pub view Controls() {
  <div class="controls">
    <div class="stepper" role="group" aria-label="Size of the family">
      <button
        class="ghost icon"
        aria-label="Fewer young"
        disabled={scene.young_count == 1}
        on.click={scene.add_young(-1)}
      >
        <Icon name={icons.minus}/>
      </button>
      <span aria-live="polite">"{scene.young_count} young"</span>
      <button
        class="ghost icon"
        aria-label="More young"
        disabled={scene.young_count == most_young}
        on.click={scene.add_young(1)}
      >
        <Icon name={icons.plus}/>
      </button>
    </div>
    <button aria-pressed={walk.is_on} on.click={walk.toggle()}>
      <Icon name={icons.footprints}/>"Walk"
    </button>
    <button aria-pressed={parts.are_shown} on.click={parts.toggle()}>
      <Icon name={icons.bone}/>"Parts"
    </button>
    <button class="baby-size" on.click={scene.next_baby_size()}>{scene.baby_size.label}</button>
  </div>
}
