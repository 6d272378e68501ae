// What the page tests do with the page, and how they read it back.
import json
import test_tabs { BrowserTab, css, open_blank_tab, wait }
import ./drawing { Drawing, Stroke, in_scenery }
import ./geometry { Point, Rect, point }
import ./pose { Pose }
import ./sketches { dog, level_beast }

pub fn stage() -> Text { css("#stage") }

pub fn open_with(drawing: Drawing) -> BrowserTab {
  tab = open_blank_tab()
  tab.set_frame_rate(4)
  tab.store(:local, "drawing", json.encode(drawing))
  tab.visit("/")
  settle()
  tab
}

// Waits for the view to stop moving, and the young to arrive.
pub fn settle() { wait(3500ms) }

pub fn saved_drawing(tab: BrowserTab) -> Drawing {
  json.decode<Drawing>(tab.stored(:local, "drawing") else panic("nothing is saved"))
}

pub fn saved_picture(tab: BrowserTab) -> Text {
  earlier = tab.downloads().size
  tab.click("Save picture")
  [file] = tab.downloads()[earlier..] else panic("there should be one more download")
  file.text()
}

// Presses at the first of some points on the paper, and drags through the rest.
pub fn drag_through(tab: BrowserTab, corners: [(Int, Int)]) {
  for i, (x, y) in corners {
    tab.point_at(stage(), F64(x), F64(y))
    if i == 0 { tab.pointer_down() }
  }
}

pub fn draw(tab: BrowserTab, corners: [(Int, Int)]) {
  drag_through(tab, corners)
  tab.pointer_up()
}

pub fn trace_over(tab: BrowserTab, lines: [Stroke]) {
  for line in lines { draw(tab, line.dots.map(dot => (dot.x, dot.y))) }
}

// Draws the dog on a blank sheet, and taps its head.
pub fn draw_dog() -> BrowserTab {
  tab = open_with(Drawing {})
  trace_over(tab, dog().strokes)
  tap_at(tab, 1430, 460)
  settle()
  tab
}

// The points of the one path that matches.
pub fn path_points(tab: BrowserTab, selector: Str) -> List<Point> {
  path_borders(tab, selector).flatten()
}

pub fn tap_at(tab: BrowserTab, x: Int, y: Int) { draw(tab, [(x, y)]) }

pub fn prompt(tab: BrowserTab) -> Text { tab.texts(css(".prompt"))[0] }

pub fn in_hand(tab: BrowserTab) -> Text { tab.texts(css(".tools [aria-pressed=true]")).join(" ") }

pub fn is_pressed(tab: BrowserTab, label: Str) -> Bool {
  tab.attribute(label, "aria-pressed") == "true"
}

// Selectors for a family that has three young.
pub const adult: Text = "[data-number='0']"
pub const baby: Text = "[data-number='3']"
pub const everyone: List<Text> = [adult, "[data-number='1']", "[data-number='2']", baby]

// A relative's pose, going by its `transform` attribute.
pub fn pose_of(tab: BrowserTab, relative: Str) -> Pose {
  transform = tab.attribute(css(relative), "transform") else panic("{relative} has no transform")
  numbers =
    transform.replace("(", " ").replace(")", " ").words().list().filter_map(word => word.to_float())
  [x, y, degrees, scale, back_x, back_y] = numbers else panic("the transform has another form")
  Pose { anchor: point(-back_x, -back_y), position: point(x, y), scale, degrees }
}

// Where a point of a relative's own is in the picture.
pub fn placed(tab: BrowserTab, relative: Str, p: Point) -> Point {
  pose = pose_of(tab, relative)
  turn = point(pose.degrees.to_radians().cos(), pose.degrees.to_radians().sin())
  pose.position + (p - pose.anchor).rotate(turn) * pose.scale
}

// A square-cut beast with a level back, and its family.
pub fn open_beast() -> BrowserTab { open_with(level_beast()) }

// The closed lines of the one path that matches.
pub fn path_borders(tab: BrowserTab, selector: Str) -> List<List<Point>> {
  path = tab.attribute(css(selector), "d") else panic("{selector} isn't a path")
  path.split('Z').list().map(points_in)
}

fn points_in(path: Str) -> List<Point> {
  path.words().list().filter_map(word => {
    (x, some(y)) = word.cut(',') else return none
    point(try x.to_float(), try y.to_float())
  })
}

// The lines of the scenery that's in the element that matches, from the bottom up.
pub fn scenery_in(tab: BrowserTab, selector: Str = "#stage") -> List<List<Point>> {
  List.filled_by(tab.count(css("{selector} .scenery path")), i => {
    path_points(tab, "{selector} .scenery path:nth-of-type({i + 1})")[1..].list()
  })
}

// Everyone's place, size, coat and outline, for a family that has three young.
pub fn family_on(tab: BrowserTab) -> List<Text?> {
  everyone.flat_map(who => {
    lines = List.filled_by(
      tab.count(css("{who} [data-ink=pen]")),
      i => tab.attribute(css("{who} [data-ink=pen]:nth-of-type({i + 1})"), "d"),
    )
    lines + [tab.attribute(css(who), "transform"), tab.attribute(css("{who} .coat"), "d")]
  })
}

// Whether all of the scenery is on the stage, with the whole width of each line.
pub fn is_scenery_in_view(tab: BrowserTab) -> Bool {
  view = view_of(tab).padded(0.001)
  in_scenery(saved_drawing(tab).strokes).all(stroke => {
    stroke.points().all(p => view.padded(-stroke.ink.tip.width / 2.0).has(p))
  })
}

pub fn view_of(tab: BrowserTab) -> Rect {
  numbers =
    (tab.attribute(stage(), "viewBox") else "").words().list().filter_map(word => word.to_float())
  [left, top, width, height] = numbers else panic("the stage has no view")
  Rect { left, top, right: left + width, bottom: top + height }
}
