import json
import random
import test_tabs { BrowserTab, css, open_tab, wait }
import ./geometry { distance, point }
import ./readings { adult, path_points, saved_drawing }
import ./sketches { through }
import ./steps { draw, draw_dog, open_beast, open_with }

with test_tabs

test "a child's animal can be opened again after a look at the cat, and a reload" {
  set_time_limit(2m)
  tab = open_beast()
  own = saved_drawing(tab)
  tab.click("Animals")
  tab.click("Cat")
  wait(1s)
  tab.reload()
  tab.click("Animals")
  expect tab.count(css(".animal")) == Example.all.size + 1
  tab.click("My drawing 1")
  expect saved_drawing(tab) == own
}

type Step = draw_line | start_over | open_cat | open_newest | undo | reload | change_tabs

test "whatever is done in two tabs, each drawing that was replaced is there to open, once" {
  set_time_limit(2m)
  var steps = Step.all.list() + Step.all.list()
  var rng = random.new(each(0..4))
  rng.shuffle(edit steps)

  var tabs = [open_with(Drawing {}), open_tab("/")]
  tabs[1].set_frame_rate(4)
  var replaced = List<Drawing>()
  for i, step in [Step.draw_line] + steps + [Step.start_over, :reload] {
    (tab, before) = (tabs[0], saved_drawing(tabs[0]))
    match step {
      :draw_line => draw(tab, [(700 + 40 * i, 600), (700 + 40 * i, 800)])
      :start_over => if tab.is_enabled("Draw my own") { tab.click("Draw my own") }
      :open_cat | :open_newest => {
        tab.click("Animals")
        tab.click(
          if step == :open_cat or replaced.is_empty() {
            "Cat"
          } else {
            "My drawing {replaced.size}"
          }
        )
      }
      :undo => if tab.is_enabled("Undo") { tab.click("Undo") }
      :reload => tab.reload()
      :change_tabs => tabs.reverse()
    }

    wait(1s)
    is_own = not before.strokes.is_empty() and before != Example.cat.drawing()
    if is_own and step is :start_over | :open_cat | :open_newest { replaced.push_unique(before) }
  }

  for i, drawing in replaced {
    tabs[0].click("Animals")
    expect tabs[0].count(css(".animal")) == Example.all.size + replaced.size
    tabs[0].click("My drawing {i + 1}")
    expect saved_drawing(tabs[0]) == drawing
  }
}

test "a long shelf shows its newest drawings first, and the rest when they're asked for" {
  set_time_limit(2m)
  tab = open_with(Drawing {})
  for i in 0..10 {
    draw(tab, [(300, 300 + 50 * i), (900, 300)])
    tab.click("Draw my own")
    wait(1s)
  }

  tab.resize(360, 640)
  tab.click("Animals")
  expect tab.texts(css(".animal"))[5..] == List.filled_by(9, i => "My drawing {10 - i}")
  tab.click("Older drawings")
  tab.click("My drawing 1")
  expect (saved_drawing(tab).strokes[0].dots[0].y - 300).abs() < 5
}

// Keeps a drawing that's one level line. The tests tell such drawings apart by their heights.
fn keep_line_at(tab: BrowserTab, y: Int) {
  tab.store(:local, "drawing", json.encode(Drawing { strokes: [through([(300, y), (900, y)])] }))
  choose(tab, "Draw my own")
}

fn open_with_kept(heights: [Int]) -> BrowserTab {
  tab = open_with(Drawing {})
  for y in heights { keep_line_at(tab, y) }
  choose(tab, "Animals")
  tab
}

fn height_in(tab: BrowserTab, selector: Str) -> Int {
  path_points(tab, "{selector} .stroke")[0].y.to_int_clamped()
}

// The kept drawings that Animals shows, from "My drawing 1" on.
fn kept_heights(tab: BrowserTab) -> List<Int> {
  count = tab.count(css(".kept"))
  labels = List.filled_by(count, i => "My drawing {count - i}")
  expect tab.texts(css(".animal"))[Example.all.size..] == labels
  List.filled_by(count, i => height_in(tab, ".kept:nth-of-type({count - i})"))
}

fn is_asking(tab: BrowserTab) -> Bool { tab.count(css(".question")) == 1 }

// Clicks, and lets enough time pass that the next click isn't half of a double one.
fn choose(tab: BrowserTab, label: Str) {
  tab.click(label)
  wait(1s)
}

test "Delete shows the drawing and asks, and only a yes removes it" {
  set_time_limit(2m)
  tab = open_with_kept([100, 200, 300])
  expect tab.texts(css(".examples button")).count(label => label == "Delete") == 3
  choose(tab, "Delete My drawing 2")
  expect height_in(tab, ".question") == 200
  tab.press("escape")
  expect not is_asking(tab) and kept_heights(tab) == [100, 200, 300]

  choose(tab, "Delete My drawing 2")
  choose(tab, "Keep it")
  expect not is_asking(tab) and kept_heights(tab) == [100, 200, 300]

  choose(tab, "Delete My drawing 2")
  choose(tab, "Yes, delete it")
  expect not is_asking(tab) and kept_heights(tab) == [100, 300]
  tab.reload()
  choose(tab, "Animals")
  expect kept_heights(tab) == [100, 300]
}

test "by keyboard, keeping is the default, and the focus stays among the Animals" {
  set_time_limit(2m)
  tab = open_with_kept([100, 200, 300])
  tab.press_in("Delete My drawing 2", "enter")
  expect tab.is_focused("Keep it")
  tab.press("enter")
  expect kept_heights(tab) == [100, 200, 300] and tab.is_focused("Delete My drawing 2")

  rounds: List<(List<Int>, Text)> = [
    ([100, 300], "Delete My drawing 1"),
    ([300], "Delete My drawing 1"),
    ([], "Never mind"),
  ]
  for (left, focused) in rounds {
    for key in ["enter", "tab", "enter"] { tab.press(key) }
    expect kept_heights(tab) == left and tab.is_focused(focused)
  }
}

test "deleting the drawing that's on the sheet leaves it and its Undo, and it's kept again later" {
  set_time_limit(2m)
  tab = open_beast()
  own = saved_drawing(tab)
  for label in ["Draw my own", "Animals", "My drawing 1", "Animals"] { choose(tab, label) }
  for label in ["Delete My drawing 1", "Yes, delete it"] { choose(tab, label) }
  expect tab.count(css(".kept")) == 0
  choose(tab, "Never mind")
  expect saved_drawing(tab) == own and tab.count(css(".relative")) == 4
  choose(tab, "Undo")
  expect saved_drawing(tab) == Drawing {}

  for label in ["Redo", "Draw my own", "Animals"] { choose(tab, label) }
  expect tab.count(css(".kept")) == 1
  choose(tab, "My drawing 1")
  expect saved_drawing(tab) == own
}

fn touch(tab: BrowserTab, target: Str, x: F64, y: F64) {
  box = tab.bounding_box(target)
  tab.finger_down(target, x - box.x, y - box.y)
  tab.finger_up()
}

test "on a phone, a double tap on Delete doesn't answer, though an answer comes up under it" {
  set_time_limit(2m)
  (answer, delete, left) = each(
    ("Yes, delete it", "Delete My drawing 3", [100, 200].list()),
    ("Keep it", "Delete My drawing 2", [100, 200, 300].list()),
  )
  tab = open_with_kept([100, 200, 300])
  tab.resize(360, 500)
  choose(tab, delete)
  box = tab.bounding_box(answer)
  tab.press("escape")
  tab.scroll_by(css("dialog"), 0.0, tab.bounding_box(delete).y - box.y)
  wait(1s)

  (x, y) = (box.x + box.width / 2.0, box.y + box.height / 2.0)

  // A small child's second tap may be slow, and wide of the first.
  for (pause, wobble) in [(50ms, 6.0), (250ms, 40.0), (450ms, 6.0), (650ms, 0.0)] {
    touch(tab, delete, x, y)
    wait(pause)
    touch(tab, css(".question"), x + wobble, y + 6.0)
    wait(1s)
    expect is_asking(tab)
    tab.press("escape")
  }

  touch(tab, delete, x, y)
  wait(1s)
  touch(tab, answer, x, y)
  expect not is_asking(tab) and kept_heights(tab) == left
}

test "a double click on Yes deletes one drawing, and opens nothing that's under it" {
  set_time_limit(2m)
  tab = open_with_kept([100, 200, 300])
  choose(tab, "Delete My drawing 2")
  tab.double_click("Yes, delete it")
  wait(1s)
  expect not is_asking(tab) and kept_heights(tab) == [100, 300]
  expect saved_drawing(tab) == Drawing {}
}

test "a yes deletes just the drawing that it shows, whatever another tab has deleted meanwhile" {
  set_time_limit(2m)
  (other, left) = each((1, [300].list()), (2, [100, 300].list()), (3, [100].list()))
  first = open_with_kept([100, 200, 300])
  second = open_tab("/")
  choose(first, "Delete My drawing 2")
  for label in ["Animals", "Delete My drawing {other}", "Yes, delete it"] { choose(second, label) }
  expect height_in(first, ".question") == 200
  choose(first, "Yes, delete it")
  expect kept_heights(first) == left and kept_heights(second) == left
}

test "whatever two tabs keep, ask and answer, a drawing goes only at a yes to its own picture" {
  set_time_limit(2m)
  var rng = random.new(each(0..2))
  var kept: List<Int> = [100, 200, 300]
  tabs = [open_with_kept(kept), open_tab("/")]
  choose(tabs[1], "Animals")
  for i in 0..20 {
    tab = tabs[rng.below(2)]
    if is_asking(tab) {
      seen = height_in(tab, ".question")
      agrees = rng.below(3) > 0
      choose(tab, if agrees { "Yes, delete it" } else { "Keep it" })
      if agrees { kept.retain(height => height != seen) }
    } else if kept.is_empty() or rng.below(3) == 0 {
      choose(tab, "Never mind")
      keep_line_at(tab, 400 + 10 * i)
      choose(tab, "Animals")
      kept.push(400 + 10 * i)
    } else {
      index = rng.below(kept.size)
      choose(tab, "Delete My drawing {index + 1}")
      expect height_in(tab, ".question") == kept[index]
    }

    expect tabs.all(either => kept_heights(either) == kept)
  }
}

test "a drawing can be deleted when the browser is too full to save" {
  tab = open_with_kept([100, 200])
  tab.set_storage_full(true)
  for label in ["Delete My drawing 1", "Yes, delete it"] { choose(tab, label) }
  tab.reload()
  choose(tab, "Animals")
  expect kept_heights(tab) == [200]
}

test "the question's picture has paint on a stick leg, which may be all that marks that version" {
  cat = Example.cat.drawing()
  tab = open_with(cat.adding(through([(790, 1000)], tip: :brush)))
  for label in ["Draw my own", "Animals", "Delete My drawing 1"] { choose(tab, label) }
  sticks = List.filled_by(
    tab.count(css(".question mask path")),
    i => path_points(tab, ".question mask path:nth-of-type({i + 1})"),
  )
  expect sticks.flatten().any(p => distance(p, point(790.0, 1000.0)) < 7.0)
}

test "on a small phone that's held sideways, a drawing can be asked about, kept and opened" {
  set_time_limit(2m)
  tab = draw_dog()
  tab.click("Draw my own")
  tab.resize(568, 320)
  for label in ["Animals", "Delete My drawing 1", "Keep it", "My drawing 1"] { choose(tab, label) }
  expect tab.count(css(".relative")) == 4 and tab.count(css("{adult} .stroke")) == 6
}

test "an example can be picked, or not, and Undo brings back the child's own" {
  tab = open_with(Drawing {})
  draw(tab, [(300, 300), (900, 300)])
  tab.click("Animals")
  tab.click("Never mind")
  expect tab.count(css(".stroke")) == 1
  tab.click("Animals")
  tab.click("Giraffe")
  expect saved_drawing(tab) == Example.giraffe.drawing() and tab.count(css("dialog")) == 0
  tab.click("Undo")
  expect tab.count(css(".stroke")) == 1
}
