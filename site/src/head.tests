// The tap on the head that makes a family, and the Head tool.
import test_tabs { css }
import ./drawing { Drawing }
import ./readings { in_hand, prompt, saved_drawing }
import ./sketches { dog_head }
import ./steps { open_with, tap_at, trace_over }

with test_tabs

test "an eye that's dotted into a lone head counts as the tap, and Undo takes that back" {
  tab = open_with(Drawing {})
  trace_over(tab, [dog_head])
  only_head = saved_drawing(tab)
  tap_at(tab, 1470, 430)
  expect tab.count(css(".relative")) == 4 and in_hand(tab) == "Brush"

  tab.click("Undo")
  expect saved_drawing(tab) == only_head and tab.count(css(".stroke")) == 1
  expect in_hand(tab) == "Pen" and prompt(tab) == "All drawn? Tap its head!"
}
