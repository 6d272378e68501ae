// The tools and the colors, below the paper.
import icons { Icon }
import ./drawing { Color }
import ./hand
import ./tools { Tool }

table icon_for(tool: Tool) -> icons.Drawing {
  :pen    => icons.pen_line
  :brush  => icons.paintbrush
  :crayon => icons.pencil
  :eye    => icons.eye
  :fill   => icons.paint_bucket
  :eraser => icons.eraser
  :head   => icons.crosshair
  :swap   => icons.arrow_left_right
}

// A line or a rub that's under way was begun on the other side of the switch.
fn switch_scenery() {
  hand.drop()
  hand.forget_reminder()
  tools.toggle_scenery()
}

pub view Tray() {
  <footer class="tray">
    <div class="tools" role="group" aria-label="Tools">
      for tool in tools.offered {
        <button class="plain" aria-pressed={tool == tools.tool} on.click={tools.pick_tool(tool)}>
          <Icon name={icon_for(tool)}/>
          {tool.label}
          if tools.color_of(tool) is some(color) {
            <span class="dab" style.background-color={color.hex}></span>
          }
        </button>
      }
    </div>
    <button class="plain switch" aria-pressed={tools.is_scenery_on} on.click={switch_scenery()}>
      <Icon name={icons.trees}/>"Scenery"
    </button>
    <div class="colors" role="group" aria-label="Colors">
      for color in Color.all {
        <button
          class="plain"
          aria-label={color.label}
          aria-pressed={color == tools.color}
          style.background-color={color.hex}
          on.click={tools.pick_color(color)}
        ></button>
      }
    </div>
  </footer>
}
