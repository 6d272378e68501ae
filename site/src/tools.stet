// The tool that's in hand, and the color that each tool has been dipped in.
import ./drawing { Color, Tip }
import ./scene

// A tool with a `tip` draws with it. One with no `first_color` has no use for colors.
pub table Tool | label: Str | tip: Tip? | first_color: Color? | hint: Str {
  pen          | "Pen"      | :pen      | :ink                | "The pen changes its shape. Add a horn, or another leg!"
  brush        | "Brush"    | :brush    | :red                | "Paint a stripe on the grown-up, and everyone gets one!"
  crayon       | "Crayon"   | :crayon   | :ink                | "Give the grown-up a smile, whiskers or a hat."
  eye          | "Eye"      | :eye      | :ink                | "Tap the grown-up to give it an eye."
  fill         | "Fill"     | none      | :blue               | "Tap the grown-up to color its coat."
  eraser       | "Eraser"   | none      | none                | "Rub a line on the grown-up to take it away."
  head         | "Head"     | none      | none                | "Wrong end? Tap where the grown-up's head really is."
  swap         | "Swap"     | none      | none                | "Tap a pen line to swap it between the grown-up and the scenery."
}

var sketching_tool = Tool.pen
var decorating_tool = Tool.brush
var scenery_tool = Tool.pen
var colors = Map<Tool, Color>()

// While this is on, the tools work on the scenery, and not on the animal.
pub var is_scenery_on = false

// Before there's a family, every line of the animal has to count as outline, so only the pen draws.
pub live offered: List<Tool> = if @is_scenery_on {
  [Tool.pen, Tool.brush, Tool.eraser, Tool.swap]
} else if scene.animal is none {
  [Tool.pen, Tool.eraser]
} else {
  Tool.all.filter(tool => tool != :swap)
}

pub live tool = if @is_scenery_on {
  @scenery_tool
} else if scene.animal is none {
  @sketching_tool
} else {
  @decorating_tool
}

pub live color = color_of(@tool)

pub fn color_of(tool: Tool) -> Color? {
  if @colors.get(tool) is some(chosen) { chosen } else { tool.first_color }
}

pub fn pick_tool(tool: Tool) {
  if @is_scenery_on {
    @scenery_tool = tool
  } else if scene.animal is none {
    @sketching_tool = tool
  } else {
    @decorating_tool = tool
  }
}

pub fn toggle_scenery() { @is_scenery_on = not @is_scenery_on }

// A child who picks a color wants to draw, so this puts down a tool that has none.
pub fn pick_color(color: Color) {
  if @color is none {
    pick_tool(if @is_scenery_on or scene.animal is none { :pen } else { :brush })
  }

  @colors[@tool] = color
}

// Goes back to the usual tools, for a new animal.
pub fn reset() {
  @sketching_tool = :pen
  @decorating_tool = :brush
  @scenery_tool = :pen
  @is_scenery_on = false
}
