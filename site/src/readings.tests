// How the page tests read the page back.
import json
import test_tabs { BoundingBox, BrowserTab, css }
import ./anatomy { Kind }
import ./drawing { Drawing, in_scenery }
import ./geometry { Point, Rect, point }
import ./pose { Pose }

pub fn stage() -> Text { css("#stage") }

// Selectors for a family that has three young.
pub const adult: Text = "[data-number='0']"
pub const baby: Text = "[data-number='3']"
pub const everyone: List<Text> = [adult, "[data-number='1']", "[data-number='2']", baby]

pub fn prompt(tab: BrowserTab) -> Text { tab.texts(css(".prompt"))[0] }

pub fn in_hand(tab: BrowserTab) -> Text { tab.texts(css(".tools [aria-pressed=true]")).join(" ") }

pub fn is_pressed(tab: BrowserTab, label: Str) -> Bool {
  tab.attribute(label, "aria-pressed") == "true"
}

pub fn saved_drawing(tab: BrowserTab) -> Drawing {
  json.decode<Drawing>(tab.stored(:local, "drawing") else panic("nothing is saved"))
}

pub fn view_of(tab: BrowserTab) -> Rect {
  numbers =
    (tab.attribute(stage(), "viewBox") else "").words().list().filter_map(word => word.to_float())
  [left, top, width, height] = numbers else panic("the stage has no view")
  Rect { left, top, right: left + width, bottom: top + height }
}

// The points of the one path that matches.
pub fn path_points(tab: BrowserTab, selector: Str) -> List<Point> {
  path_borders(tab, selector).flatten()
}

// The closed lines of the one path that matches.
pub fn path_borders(tab: BrowserTab, selector: Str) -> List<List<Point>> {
  path = attribute_of(tab, selector, "d")
  path.split('Z').list().map(points_in)
}

fn points_in(path: Str) -> List<Point> {
  path.words().list().filter_map(word => {
    (x, some(y)) = word.cut(',') else return none
    point(try x.to_float(), try y.to_float())
  })
}

// A relative's pose, going by its `transform` attribute.
pub fn pose_of(tab: BrowserTab, relative: Str) -> Pose {
  transform = attribute_of(tab, relative, "transform")
  numbers =
    transform.replace("(", " ").replace(")", " ").words().list().filter_map(word => word.to_float())
  [x, y, degrees, scale, back_x, back_y] = numbers else panic("the transform has another form")
  Pose { anchor: point(-back_x, -back_y), position: point(x, y), scale, degrees }
}

// From the eldest to the baby.
pub fn young_scales(tab: BrowserTab) -> Text {
  List
    .filled_by(
      tab.count(css(".relative")) - 1,
      i => pose_of(tab, "[data-number='{i + 1}']").scale.to_fixed(3),
    )
    .join(" ")
}

// Where a point of a relative's own is in the picture.
pub fn placed(tab: BrowserTab, relative: Str, p: Point) -> Point {
  pose = pose_of(tab, relative)
  turn = point(pose.degrees.to_radians().cos(), pose.degrees.to_radians().sin())
  pose.position + (p - pose.anchor).rotate(turn) * pose.scale
}

pub fn kinds_shown(tab: BrowserTab) -> List<Kind> {
  Kind.all.filter(kind => tab.count(css("{adult} [data-part={kind.name}]")) == 1)
}

// A relative's place and shape, as the text of its attributes. `lines` leaves out paint, and there
// are `parts` only while Parts is on.
pub data RelativeShown { transform: Text, coat: Text, lines: List<Text>, parts: Map<Kind, Text> }

pub data FamilyShown { grown_up: RelativeShown, young: List<RelativeShown>, seat: Text? }

pub fn family_on(tab: BrowserTab) -> FamilyShown {
  kinds = kinds_shown(tab)
  FamilyShown {
    grown_up: relative_on(tab, 0, kinds),
    young: List.filled_by(tab.count(css(".relative")) - 1, i => relative_on(tab, i + 1, kinds)),
    seat: if tab.count(css(".seat")) == 0 { none } else { attribute_of(tab, ".seat", "d") },
  }
}

fn relative_on(tab: BrowserTab, number: Int, kinds: [Kind]) -> RelativeShown {
  who = "[data-number='{number}']"
  RelativeShown {
    transform: attribute_of(tab, who, "transform"),
    coat: attribute_of(tab, "{who} .coat", "d"),
    lines: List.filled_by(
      tab.count(css("{who} > g > .stroke")),
      i => attribute_of(tab, "{who} > g > .stroke:nth-of-type({i + 1})", "d"),
    ),
    parts: Map.of(kinds, kind => (kind, attribute_of(tab, "{who} [data-part={kind.name}]", "d"))),
  }
}

pub fn attribute_of(tab: BrowserTab, selector: Str, name: Str) -> Text {
  tab.attribute(css(selector), name) else panic("{selector} has no {name}")
}

// The lines of the scenery that's in the element that matches, from the bottom up.
pub fn scenery_in(tab: BrowserTab, selector: Str = "#stage") -> List<List<Point>> {
  List.filled_by(tab.count(css("{selector} .scenery path")), i => {
    path_points(tab, "{selector} .scenery path:nth-of-type({i + 1})")[1..].list()
  })
}

// Whether all of the scenery is on the stage, with the whole width of each line.
pub fn is_scenery_in_view(tab: BrowserTab) -> Bool {
  view = view_of(tab).padded(0.001)
  in_scenery(saved_drawing(tab).strokes).all(stroke => {
    stroke.points().all(p => view.padded(-stroke.ink.tip.width / 2.0).has(p))
  })
}

pub fn is_inside(box: BoundingBox, outer: BoundingBox) -> Bool {
  outer.x <= box.x
    and box.x + box.width <= outer.x + outer.width
    and outer.y <= box.y
    and box.y + box.height <= outer.y + outer.height
}

// Whether something matches, and all that does is wholly on the paper.
pub fn is_on_paper(tab: BrowserTab, selector: Str) -> Bool {
  (paper, boxes) = (tab.bounding_box(stage()), tab.bounding_boxes(css(selector)))
  not boxes.is_empty() and boxes.all(box => is_inside(box, paper))
}
