// The page: a bar of commands above the paper.
import icons { Icon }
import site
import widgets/shortcuts
import widgets/tooltips
import ./controls { Controls }
import ./drawing { Drawing }
import ./gallery { Gallery }
import ./hand
import ./motion
import ./parts
import ./picture { Picture }
import ./prompt { Prompt }
import ./scene
import ./sheet
import ./shelf
import ./stage { Stage }
import ./tools
import ./tray { Tray }

const config = site.Config { base: "./" }

// A kept drawing goes only after a yes to the question about that very drawing.
claim before shelf.delete(kept) { gallery.may_delete(kept) returned true }

type Command = undo | redo | start_over | open(Drawing)

const shortcut_list: List<shortcuts.Command<Command>> = [
  shortcuts.Command { id: Command.undo, label: "Undo", keys: "mod+z" },
  shortcuts.Command { id: Command.redo, label: "Redo", keys: "mod+shift+z" },
]

var listener = shortcuts.Listener()
var is_picking = false

fn run(command: Command) {
  hand.drop()
  match command {
    :undo => sheet.undo()
    :redo => sheet.redo()
    :start_over => start_from(Drawing {})
    :open(drawing) => start_from(drawing)
  }
}

fn start_from(drawing: Drawing) {
  shelf.keep(sheet.drawing)
  sheet.replace(drawing)
  tools.reset()
  hand.forget_reminder()
  motion.arrive_again()
  @is_picking = false
}

view Page() {
  <div
    class="studio light"
    on.keydown={if @listener.press(event, shortcut_list) is some(id) { run(id) }}
  >
    <Header/>
    <main class="easel">
      <Stage/>
      <Notices/>
      if scene.has_family { <Controls/> }
    </main>
    <Tray/>
    <Picture/>
    if @is_picking {
      <Gallery on.pick={run(:open(value))} on.close={@is_picking = false}/>
    }
    <tooltips.Tooltips/>
  </div>
}

// The legend takes the prompt's place, unless that has something to say that can't wait.
view Notices() {
  live has_legend = parts.are_shown and scene.has_family and hand.reminder is none

  <div class="notices">
    if tools.is_scenery_on or not @has_legend { <Prompt/> }
    if @has_legend and scene.animal is some(animal) {
      <parts.Legend animal={animal} has_seat={scene.family?.ride is not none}/>
    }
  </div>
}

view Header() {
  <header>
    <h1>"Draw the Baby Too"</h1>
    <button
      class="ghost icon"
      aria-label="Undo"
      data-tip="Undo"
      disabled={not sheet.can_undo}
      on.click={run(:undo)}
    >
      <Icon name={icons.undo_2}/>
    </button>
    <button
      class="ghost icon"
      aria-label="Redo"
      data-tip="Redo"
      disabled={not sheet.can_redo}
      on.click={run(:redo)}
    >
      <Icon name={icons.redo_2}/>
    </button>
    <button aria-label="Animals" on.click={@is_picking = true}>
      <Icon name={icons.paw_print}/><span class="caption">"Animals"</span>
    </button>
    <button aria-label="Save picture" disabled={not scene.has_family} on.click={picture.save()}>
      <Icon name={icons.download}/><span class="caption">"Save picture"</span>
    </button>
    <button
      class="primary"
      aria-label="Draw my own"
      disabled={sheet.drawing.strokes.is_empty() and not tools.is_scenery_on}
      on.click={run(:start_over)}
    >
      <Icon name={icons.pencil}/><span>"Draw"<span class="caption">" my own"</span></span>
    </button>
  </header>
}
