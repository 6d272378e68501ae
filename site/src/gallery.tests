import test_tabs { css, wait }
import ./drawing { Drawing }
import ./steps { open_beast, saved_drawing }

with test_tabs

test "a child's animal can be opened again after a look at the cat, and a reload" {
  set_time_limit(2m)
  tab = open_beast()
  own = saved_drawing(tab)
  tab.click("Animals")
  tab.click("Cat")
  wait(1s)
  tab.reload()
  tab.click("Animals")
  expect tab.count(css(".examples button")) == Example.all.size + 1
  tab.click("My drawing 1")
  expect saved_drawing(tab) == own
}
