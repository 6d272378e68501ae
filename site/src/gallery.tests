import json
import random
import test_tabs { BrowserTab, css, open_tab, wait }
import ./drawing { Drawing }
import ./sketches { through }
import ./steps { draw, open_beast, open_with, path_points, saved_drawing }

with test_tabs

test "a child's animal can be opened again after a look at the cat, and a reload" {
  set_time_limit(2m)
  tab = open_beast()
  own = saved_drawing(tab)
  tab.click("Animals")
  tab.click("Cat")
  wait(1s)
  tab.reload()
  tab.click("Animals")
  expect tab.count(css(".animal")) == Example.all.size + 1
  tab.click("My drawing 1")
  expect saved_drawing(tab) == own
}

type Step = draw_line | start_over | open_cat | open_newest | undo | reload | change_tabs

test "whatever is done in two tabs, each drawing that was replaced is there to open, once" {
  set_time_limit(2m)
  var steps = Step.all.list() + Step.all.list()
  var rng = random.new(each(0..4))
  rng.shuffle(edit steps)

  var tabs = [open_with(Drawing {}), open_tab("/")]
  tabs[1].set_frame_rate(4)
  var replaced = List<Drawing>()
  for i, step in [Step.draw_line] + steps + [Step.start_over, :reload] {
    (tab, before) = (tabs[0], saved_drawing(tabs[0]))
    match step {
      :draw_line => draw(tab, [(700 + 40 * i, 600), (700 + 40 * i, 800)])
      :start_over => if tab.is_enabled("Draw my own") { tab.click("Draw my own") }
      :open_cat | :open_newest => {
        tab.click("Animals")
        tab.click(
          if step == :open_cat or replaced.is_empty() {
            "Cat"
          } else {
            "My drawing {replaced.size}"
          }
        )
      }
      :undo => if tab.is_enabled("Undo") { tab.click("Undo") }
      :reload => tab.reload()
      :change_tabs => tabs.reverse()
    }

    wait(1s)
    is_own = not before.strokes.is_empty() and before != Example.cat.drawing()
    if is_own and step is :start_over | :open_cat | :open_newest { replaced.push_unique(before) }
  }

  for i, drawing in replaced {
    tabs[0].click("Animals")
    expect tabs[0].count(css(".animal")) == Example.all.size + replaced.size
    tabs[0].click("My drawing {i + 1}")
    expect saved_drawing(tabs[0]) == drawing
  }
}

test "a long shelf shows its newest drawings first, and the rest when they're asked for" {
  set_time_limit(2m)
  tab = open_with(Drawing {})
  for i in 0..10 {
    draw(tab, [(300, 300 + 50 * i), (900, 300)])
    tab.click("Draw my own")
    wait(1s)
  }

  tab.resize(360, 640)
  tab.click("Animals")
  expect tab.texts(css(".animal"))[5..] == List.filled_by(9, i => "My drawing {10 - i}")
  tab.click("Older drawings")
  tab.click("My drawing 1")
  expect (saved_drawing(tab).strokes[0].dots[0].y - 300).abs() < 5
}

// Keeps a drawing of one line for each of these heights, by which the tests tell them apart.
fn open_with_kept(heights: [Int]) -> BrowserTab {
  tab = open_with(Drawing {})
  for y in heights {
    tab.store(:local, "drawing", json.encode(Drawing { strokes: [through([(300, y), (900, y)])] }))
    tab.click("Draw my own")
    wait(1s)
  }

  tab.click("Animals")
  wait(1s)
  tab
}

fn height_in(tab: BrowserTab, selector: Str) -> Int {
  path_points(tab, "{selector} .stroke")[0].y.to_int_clamped()
}

// The kept drawings that Animals shows, from "My drawing 1" on.
fn kept_heights(tab: BrowserTab) -> List<Int> {
  count = tab.count(css(".kept"))
  labels = List.filled_by(count, i => "My drawing {count - i}")
  expect tab.texts(css(".animal"))[Example.all.size..] == labels
  List.filled_by(count, i => height_in(tab, ".kept:nth-of-type({count - i})"))
}

fn is_asking(tab: BrowserTab) -> Bool { tab.count(css(".question")) == 1 }

// Clicks, and lets enough time pass that the next click isn't half of a double one.
fn choose(tab: BrowserTab, label: Str) {
  tab.click(label)
  wait(1s)
}

test "Delete shows the drawing and asks, and only a yes removes it" {
  set_time_limit(2m)
  tab = open_with_kept([100, 200, 300])
  expect tab.texts(css(".examples button")).count(label => label == "Delete") == 3
  choose(tab, "Delete My drawing 2")
  expect height_in(tab, ".question") == 200
  tab.press("escape")
  expect not is_asking(tab) and kept_heights(tab) == [100, 200, 300]

  choose(tab, "Delete My drawing 2")
  choose(tab, "Keep it")
  expect not is_asking(tab) and kept_heights(tab) == [100, 200, 300]

  choose(tab, "Delete My drawing 2")
  choose(tab, "Yes, delete it")
  expect not is_asking(tab) and kept_heights(tab) == [100, 300]
  tab.reload()
  choose(tab, "Animals")
  expect kept_heights(tab) == [100, 300]
}

test "by keyboard, keeping is the default, and the focus stays among the Animals" {
  set_time_limit(2m)
  tab = open_with_kept([100, 200, 300])
  tab.press_in("Delete My drawing 2", "enter")
  expect tab.is_focused("Keep it")
  tab.press("enter")
  expect kept_heights(tab) == [100, 200, 300] and tab.is_focused("Delete My drawing 2")

  rounds: List<(List<Int>, Text)> = [
    ([100, 300], "Delete My drawing 1"),
    ([300], "Delete My drawing 1"),
    ([], "Never mind"),
  ]
  for (left, focused) in rounds {
    for key in ["enter", "tab", "enter"] { tab.press(key) }
    expect kept_heights(tab) == left and tab.is_focused(focused)
  }
}

test "deleting the drawing that's on the sheet leaves it and its Undo, and it's kept again later" {
  set_time_limit(2m)
  tab = open_beast()
  own = saved_drawing(tab)
  for label in ["Draw my own", "Animals", "My drawing 1", "Animals"] { choose(tab, label) }
  for label in ["Delete My drawing 1", "Yes, delete it"] { choose(tab, label) }
  expect tab.count(css(".kept")) == 0
  choose(tab, "Never mind")
  expect saved_drawing(tab) == own and tab.count(css(".relative")) == 4
  choose(tab, "Undo")
  expect saved_drawing(tab) == Drawing {}

  for label in ["Redo", "Draw my own", "Animals"] { choose(tab, label) }
  expect tab.count(css(".kept")) == 1
  choose(tab, "My drawing 1")
  expect saved_drawing(tab) == own
}
