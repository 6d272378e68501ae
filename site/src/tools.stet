// The tool that's in hand, and the color that each tool has been dipped in.
import ./drawing { Color, Tip }
import ./scene
import ./toolbox { Toolbox }

// A tool with a `tip` draws with it. One with no `first_color` has no use for colors.
pub table Tool | label: Str | tip: Tip? | first_color: Color? | hint: Str {
  pen          | "Pen"      | :pen      | :ink                | "The pen changes its shape. Add a horn, or another leg!"
  brush        | "Brush"    | :brush    | :red                | "Paint a stripe on the grown-up, and everyone gets one!"
  crayon       | "Crayon"   | :crayon   | :ink                | "Give the grown-up a smile, whiskers or a hat."
  eye          | "Eye"      | :eye      | :ink                | "Tap the grown-up to give it an eye."
  fill         | "Fill"     | none      | :blue               | "Tap the grown-up to color its coat."
  eraser       | "Eraser"   | none      | none                | "Rub a line on the grown-up to take it away."
  head         | "Head"     | none      | none                | "Wrong end? Tap where the grown-up's head really is."
  swap         | "Swap"     | none      | none                | "Tap a pen line to swap it between the grown-up and the scenery."
}

var toolbox = Toolbox()
var colors = Map<Tool, Color>()

pub live is_scenery_on = @toolbox.is_scenery_on
pub live offered = @toolbox.offered(scene.has_family)
pub live tool = @toolbox.in_hand(scene.has_family)
pub live color = color_of(@tool)

pub fn color_of(tool: Tool) -> Color? {
  if @colors.get(tool) is some(chosen) { chosen } else { tool.first_color }
}

pub fn pick_tool(tool: Tool) { @toolbox.pick(tool, scene.has_family) }

pub fn pick_for_new_family() { @toolbox.pick(:brush, true) }

pub fn toggle_scenery() { @toolbox = @toolbox.switched() }

// A child who picks a color wants to draw, so this puts down a tool that has none.
pub fn pick_color(color: Color) {
  if @color is none {
    pick_tool(if @is_scenery_on or not scene.has_family { :pen } else { :brush })
  }

  @colors[@tool] = color
}

// Goes back to the usual tools, for a new animal.
pub fn reset() { @toolbox = Toolbox() }
