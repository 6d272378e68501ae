import random
import test_tabs { css, open_tab, wait }
import ./drawing { Drawing }
import ./steps { draw, open_beast, open_with, saved_drawing }

with test_tabs

test "a child's animal can be opened again after a look at the cat, and a reload" {
  set_time_limit(2m)
  tab = open_beast()
  own = saved_drawing(tab)
  tab.click("Animals")
  tab.click("Cat")
  wait(1s)
  tab.reload()
  tab.click("Animals")
  expect tab.count(css(".examples button")) == Example.all.size + 1
  tab.click("My drawing 1")
  expect saved_drawing(tab) == own
}

type Step = draw_line | start_over | open_cat | open_newest | undo | reload | change_tabs

test "whatever is done in two tabs, each drawing that was replaced is there to open, once" {
  set_time_limit(2m)
  var steps = Step.all.list() + Step.all.list()
  var rng = random.new(each(0..4))
  rng.shuffle(edit steps)

  var tabs = [open_with(Drawing {}), open_tab("/")]
  tabs[1].set_frame_rate(4)
  var replaced = List<Drawing>()
  for i, step in [Step.draw_line] + steps + [Step.start_over, :reload] {
    (tab, before) = (tabs[0], saved_drawing(tabs[0]))
    match step {
      :draw_line => draw(tab, [(700 + 40 * i, 600), (700 + 40 * i, 800)])
      :start_over => if tab.is_enabled("Draw my own") { tab.click("Draw my own") }
      :open_cat | :open_newest => {
        tab.click("Animals")
        tab.click(
          if step == :open_cat or replaced.is_empty() {
            "Cat"
          } else {
            "My drawing {replaced.size}"
          }
        )
      }
      :undo => if tab.is_enabled("Undo") { tab.click("Undo") }
      :reload => tab.reload()
      :change_tabs => tabs.reverse()
    }

    wait(1s)
    is_own = not before.strokes.is_empty() and before != Example.cat.drawing()
    if is_own and step is :start_over | :open_cat | :open_newest { replaced.push_unique(before) }
  }

  for i, drawing in replaced {
    tabs[0].click("Animals")
    expect tabs[0].count(css(".examples button")) == Example.all.size + replaced.size
    tabs[0].click("My drawing {i + 1}")
    expect saved_drawing(tabs[0]) == drawing
  }
}

test "a long shelf shows its newest drawings first, and the rest when they're asked for" {
  set_time_limit(2m)
  tab = open_with(Drawing {})
  for i in 0..10 {
    draw(tab, [(300, 300 + 50 * i), (900, 300)])
    tab.click("Draw my own")
    wait(1s)
  }

  tab.resize(360, 640)
  tab.click("Animals")
  expect tab.texts(css(".examples button"))[5..] == List.filled_by(9, i => "My drawing {10 - i}")
  tab.click("Older drawings")
  tab.click("My drawing 1")
  expect (saved_drawing(tab).strokes[0].dots[0].y - 300).abs() < 5
}
