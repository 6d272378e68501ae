// Which tool is in hand, as families come and go.
import test_tabs { BrowserTab, css }
import ./drawing { Drawing }
import ./examples { Example }
import ./readings { in_hand, is_pressed }
import ./sketches { dog, oval }
import ./steps { draw, open_with, settle, tap_at, trace_over }

fn shows_family(tab: BrowserTab) -> Bool { tab.count(css(".relative")) > 0 }

test "a head that's rubbed out, drawn again and tapped brings the Brush" with test_tabs {
  set_time_limit(2m)
  tab = open_with(dog())
  tab.click("Eraser")
  tap_at(tab, 1430, 310)
  expect not shows_family(tab) and tab.count(css(".stroke")) == 5 and in_hand(tab) == "Eraser"

  tab.click("Pen")
  settle()
  trace_over(tab, [oval(1430.0, 460.0, 180.0, 180.0)])
  tap_at(tab, 1430, 460)
  expect in_hand(tab) == "Brush"
  settle()
  draw(tab, [(900, 440), (900, 820)])
  expect tab.count(css("[data-ink=brush]")) == 4 and tab.count(css("[data-ink=pen]")) == 4 * 6
}

test "the Eraser stays through a rub, Undo and Redo, and doesn't come if it wasn't there"
    with test_tabs {
  tab = open_with(Example.anteater.drawing())
  tab.click("Eraser")
  tap_at(tab, 920, 380)
  expect tab.count(css("[data-ink=pen]")) == 0 and in_hand(tab) == "Eraser"
  tab.click("Undo")
  expect shows_family(tab) and in_hand(tab) == "Eraser"
  tab.click("Brush")
  tab.click("Redo")
  expect not shows_family(tab) and in_hand(tab) == "Pen"
  tab.click("Undo")
  expect shows_family(tab) and in_hand(tab) == "Brush"
}

test "a new family gets the Brush whatever the last one had, and the scenery keeps its own tool"
    with test_tabs {
  tab = open_with(Drawing { ..dog(), head: none })
  for label in ["Scenery", "Eraser", "Scenery"] { tab.click(label) }
  tap_at(tab, 1430, 460)
  for label in ["Crayon", "Undo"] { tab.click(label) }
  settle()
  tap_at(tab, 1430, 460)
  expect shows_family(tab) and in_hand(tab) == "Brush"
  tab.click("Scenery")
  expect in_hand(tab) == "Eraser"
}

test "Draw my own switches Scenery off on a blank sheet, and the Pen keeps its color"
    with test_tabs {
  tab = open_with(Drawing {})
  expect tab.is_disabled("Draw my own")
  for label in ["Scenery", "Swap", "Green"] { tab.click(label) }
  expect in_hand(tab) == "Pen" and tab.is_enabled("Draw my own")

  tab.click("Draw my own")
  expect not is_pressed(tab, "Scenery") and in_hand(tab) == "Pen" and is_pressed(tab, "Green")
  expect tab.is_disabled("Draw my own")
  tab.click("Animals")
  expect tab.count(css(".animal")) == Example.all.size and tab.count(css(".kept")) == 0
}
