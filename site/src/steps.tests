// What the page tests do with the page.
import json
import test_tabs { BrowserTab, css, open_blank_tab, wait }
import ./drawing { Drawing, Stroke }
import ./readings { stage }
import ./sketches { dog, level_beast }

pub fn open_with(drawing: Drawing) -> BrowserTab {
  tab = open_blank_tab()
  tab.set_frame_rate(4)
  tab.store(:local, "drawing", json.encode(drawing))
  tab.visit("/")
  settle()
  tab
}

// A square-cut beast with a level back, and its family.
pub fn open_beast() -> BrowserTab { open_with(level_beast()) }

// Waits for the view to stop moving, and the young to arrive.
pub fn settle() { wait(3500ms) }

pub fn saved_picture(tab: BrowserTab) -> Text {
  earlier = tab.downloads().size
  tab.click("Save picture")
  [file] = tab.downloads()[earlier..] else panic("there should be one more download")
  file.text()
}

// Presses at the first of some points on the paper, and drags through the rest.
pub fn drag_through(tab: BrowserTab, corners: [(Int, Int)]) {
  for i, (x, y) in corners {
    tab.point_at(stage(), F64(x), F64(y))
    if i == 0 { tab.pointer_down() }
  }
}

pub fn draw(tab: BrowserTab, corners: [(Int, Int)]) {
  drag_through(tab, corners)
  tab.pointer_up()
}

pub fn tap_at(tab: BrowserTab, x: Int, y: Int) { draw(tab, [(x, y)]) }

pub fn trace_over(tab: BrowserTab, lines: [Stroke]) {
  for line in lines { draw(tab, line.dots.map(dot => (dot.x, dot.y))) }
}

// Draws the dog on a blank sheet, and taps its head.
pub fn draw_dog() -> BrowserTab {
  tab = open_with(Drawing {})
  trace_over(tab, dog().strokes)
  tap_at(tab, 1430, 460)
  settle()
  tab
}

pub fn press_baby_size(tab: BrowserTab) { tab.click(css(".baby-size")) }

// A beast in three lines, whose back is level from x = 300 to 850, and humped after that.
pub fn draw_beast(tab: BrowserTab) {
  draw(tab, [(300, 450), (850, 450), (1000, 560), (1150, 430), (1300, 520), (1450, 450)])
  draw(tab, [
    (1450, 450), (1480, 250), (1760, 250), (1760, 530), (1560, 530), (1500, 850), (1400, 850),
  ])
  draw(tab, [
    (1400, 850), (1400, 1120), (1280, 1120), (1280, 850), (520, 850), (520, 1120), (400, 1120),
    (400, 850), (300, 850), (300, 480),
  ])
}
