import test_tabs { css, open_tab }
import ./examples { Example }
import ./readings { baby, saved_drawing }
import ./steps { drag_through, draw, open_beast, open_with }

with test_tabs

test "Undo and Redo go back and forth, by button or by key" {
  tab = open_with(Drawing {})
  expect tab.is_disabled("Undo") and tab.is_disabled("Redo")
  draw(tab, [(300, 300), (900, 300)])
  draw(tab, [(300, 500), (900, 500)])
  tab.click("Undo")
  expect tab.count(css(".stroke")) == 1
  tab.press("ctrl+shift+z")
  expect tab.count(css(".stroke")) == 2
  tab.click("Draw my own")
  expect tab.count(css(".stroke")) == 0
  tab.press("ctrl+z")
  expect tab.count(css(".stroke")) == 2
}

test "two tabs draw on the same animal, and Undo can't erase the other's line" {
  first = open_with(Drawing {})
  second = open_tab("/")
  draw(first, [(300, 300), (900, 300)])
  drag_through(first, [(300, 700), (900, 700)])
  draw(second, [(300, 500), (900, 500)])
  expect first.is_disabled("Undo")
  first.pointer_up()
  expect first.count(css(".stroke")) == 3 and second.count(css(".stroke")) == 3
}

test "drawing goes on when the browser can't save" {
  tab = open_with(Drawing {})
  tab.set_storage_full(true)
  draw(tab, [(300, 300), (900, 300)])
  draw(tab, [(300, 500), (900, 500)])
  expect tab.count(css(".stroke")) == 2
}

test "a first visit shows the anteater's family" {
  tab = open_tab("/")
  expect tab.count(css(".relative")) == 4
  expect tab.count(css("{baby} .stroke")) == Example.anteater.drawing().strokes.size
}

test "an example can be picked, or not, and Undo brings back the child's own" {
  tab = open_with(Drawing {})
  draw(tab, [(300, 300), (900, 300)])
  tab.click("Animals")
  tab.click("Never mind")
  expect tab.count(css(".stroke")) == 1
  tab.click("Animals")
  tab.click("Giraffe")
  expect saved_drawing(tab) == Example.giraffe.drawing() and tab.count(css("dialog")) == 0
  tab.click("Undo")
  expect tab.count(css(".stroke")) == 1
}

test "the family has from one to five young, and keeps its size after a reload" {
  set_time_limit(2m)
  tab = open_beast()
  tab.click("More young")
  tab.click("More young")
  expect tab.count(css(".relative")) == 6 and tab.is_disabled("More young")
  tab.reload()
  expect tab.is_visible("5 young")
  for _ in 0..4 { tab.click("Fewer young") }
  expect tab.count(css(".relative")) == 2 and tab.is_disabled("Fewer young")
}

test "the saved picture has the whole family, once there is one" {
  tab = open_beast()
  tab.click("Save picture")
  [file] = tab.downloads() else panic("there should be one download")
  expect file.name == "animal-family.svg"
  expect file.text().starts_with(`<svg xmlns="http://www.w3.org/2000/svg"`)
  expect file.text().split_text(`data-ink="pen"`).list().size == 4 + 1

  tab.click("Draw my own")
  expect tab.is_disabled("Save picture")
}

test "a saved drawing that can't be read gives way to the anteater" {
  tab = open_with(Drawing {})
  tab.store(:local, "drawing", `{"strokes":[{"ink":{"tip":"pen","color":"ink"},"dots":[]}]}`)
  tab.store(:local, "young", "0")
  tab.reload()
  expect tab.count(css(".relative")) == 4
}

test "pressing things at random breaks nothing" {
  set_time_limit(3m)
  open_beast().run_random_steps(40)
}
