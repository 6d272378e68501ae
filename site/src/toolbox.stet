// Which tool is in hand. That depends on whether there's a family, which any change may alter.
import ./tools { Tool }

// While the Scenery switch is on, the tools work on the scenery, and not on the animal.
pub type Toolbox {
  is_erasing: Bool,
  // What's in hand otherwise, once there's a family. Until then it's the pen.
  decorating: Tool,
  scenery: Tool,
  pub readonly is_scenery_on: Bool,
}
  claim @decorating != :eraser

pub fn Toolbox.new() -> Toolbox {
  claim result.in_hand(false) == :pen and result.in_hand(true) == :brush
  claim not result.is_scenery_on and result.switched().in_hand(true) == :pen

  Toolbox { is_erasing: false, decorating: :brush, scenery: :pen, is_scenery_on: false }
}

// Before there's a family, every line of the animal has to count as outline, so only the pen draws.
pub fn Toolbox.offered(self, has_family: Bool) -> List<Tool> {
  if @is_scenery_on {
    [Tool.pen, Tool.brush, Tool.eraser, Tool.swap]
  } else if has_family {
    Tool.all.filter(tool => tool != :swap)
  } else {
    [Tool.pen, Tool.eraser]
  }
}

pub fn Toolbox.in_hand(self, has_family: Bool) -> Tool {
  if @is_scenery_on { return @scenery }
  if @is_erasing { :eraser } else if has_family { @decorating } else { :pen }
}

// Whatever ends a family or brings one back, it neither takes the Eraser away nor hands it over.
pub proof fn eraser_stays_put(toolbox: Toolbox) {
  claim (toolbox.in_hand(true) == :eraser) == (toolbox.in_hand(false) == :eraser)
}

pub fn Toolbox.pick(edit self, tool: Tool, has_family: Bool) {
  claim if (old self).offered(has_family).has(tool) { @in_hand(has_family) == tool }
  claim @is_scenery_on == old @is_scenery_on

  // The other side of the switch keeps its own.
  claim every has: Bool {
    @switched().in_hand(has) == (old self).switched().in_hand(has)
  }

  if @is_scenery_on {
    @scenery = tool
  } else {
    @is_erasing = tool == :eraser
    if has_family and not @is_erasing { @decorating = tool }
  }
}

pub fn Toolbox.switched(self) -> Toolbox {
  claim identical(result, Toolbox { ..self, is_scenery_on: not @is_scenery_on })

  Toolbox { ..self, is_scenery_on: not @is_scenery_on }
}
