// The buttons on the grass. Walk, Parts and the baby's size each have a file of their own.
import test_tabs { css }
import ./steps { open_beast }

with test_tabs

test "the family has from one to five young, and keeps its size after a reload" {
  set_time_limit(2m)
  tab = open_beast()
  tab.click("More young")
  tab.click("More young")
  expect tab.count(css(".relative")) == 6 and tab.is_disabled("More young")
  tab.reload()
  expect tab.is_visible("5 young")
  for _ in 0..4 { tab.click("Fewer young") }
  expect tab.count(css(".relative")) == 2 and tab.is_disabled("Fewer young")
}
