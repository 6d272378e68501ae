// What the browser keeps of the drawing, and Undo.
import test_tabs { css, open_blank_tab, open_tab }
import ./drawing { Color }
import ./readings { adult, scenery_in }
import ./steps { drag_through, draw, open_with, settle, tap_at }

with test_tabs

// It's written out, so that a change to the saved form can't go unnoticed.
const kept_text = `{"strokes":[{"ink":{"tip":"pen","color":"ink"},"dots":[{"x":550,"y":480},`
  + `{"x":1250,"y":480},{"x":1250,"y":800},{"x":550,"y":800},{"x":550,"y":480}],`
  + `"is_addition":false,"is_scenery":false},`
  + `{"ink":{"tip":"pen","color":"red"},"dots":[{"x":900,"y":800},{"x":900,"y":1080}],`
  + `"is_addition":true,"is_scenery":false},`
  + `{"ink":{"tip":"brush","color":"green"},"dots":[{"x":400,"y":1100},{"x":1400,"y":1100}],`
  + `"is_addition":false,"is_scenery":true}],"head":{"x":1200,"y":640},"coat":"pink"}`

test "what a browser has kept opens, and is saved again as the very same text" {
  set_time_limit(2m)
  tab = open_blank_tab()
  tab.set_frame_rate(4)
  tab.store(:local, "young", "2")
  tab.store(:local, "baby_size", `"big"`)
  tab.store(:local, "drawing", kept_text)
  tab.visit("/")
  settle()
  expect tab.attribute(css("{adult} .coat"), "fill") == Color.pink.hex
  expect tab.count(css("{adult} [data-ink=pen]")) == 2 and tab.count(css(".relative")) == 1 + 2
  expect scenery_in(tab).size == 1 and tab.texts(css(".baby-size")) == ["Big baby"]

  tab.click("Draw my own")
  expect tab.stored(:local, "drawing") != kept_text
  for label in ["Animals", "My drawing 1"] { tab.click(label) }
  expect tab.stored(:local, "drawing") == kept_text
}

test "Undo goes back 200 steps, and no further" {
  set_time_limit(3m)
  tab = open_with(Drawing {})
  tab.click("Scenery")
  for i in 0..205 { tap_at(tab, 200 + 7 * i, 600) }
  expect tab.count(css(".scenery .stroke")) == 205
  for _ in 0..200 { tab.click("Undo") }
  expect tab.count(css(".scenery .stroke")) == 5 and tab.is_disabled("Undo")
}

test "Undo and Redo go back and forth, by button or by key" {
  tab = open_with(Drawing {})
  expect tab.is_disabled("Undo") and tab.is_disabled("Redo")
  draw(tab, [(300, 300), (900, 300)])
  draw(tab, [(300, 500), (900, 500)])
  tab.click("Undo")
  expect tab.count(css(".stroke")) == 1
  tab.press("ctrl+shift+z")
  expect tab.count(css(".stroke")) == 2
  tab.click("Draw my own")
  expect tab.count(css(".stroke")) == 0
  tab.press("ctrl+z")
  expect tab.count(css(".stroke")) == 2
}

test "two tabs draw on the same animal, and Undo can't erase the other's line" {
  first = open_with(Drawing {})
  second = open_tab("/")
  draw(first, [(300, 300), (900, 300)])
  drag_through(first, [(300, 700), (900, 700)])
  draw(second, [(300, 500), (900, 500)])
  expect first.is_disabled("Undo")
  first.pointer_up()
  expect first.count(css(".stroke")) == 3 and second.count(css(".stroke")) == 3
}

test "drawing goes on when the browser can't save" {
  tab = open_with(Drawing {})
  tab.set_storage_full(true)
  draw(tab, [(300, 300), (900, 300)])
  draw(tab, [(300, 500), (900, 500)])
  expect tab.count(css(".stroke")) == 2
}

test "a saved drawing that can't be read gives way to the anteater" {
  tab = open_with(Drawing {})
  tab.store(:local, "drawing", `{"strokes":[{"ink":{"tip":"pen","color":"ink"},"dots":[]}]}`)
  tab.store(:local, "young", "0")
  tab.reload()
  expect tab.count(css(".relative")) == 4
}
