// The page as a whole.
import test_tabs { css, open_tab }
import ./examples { Example }
import ./readings { baby }
import ./steps { open_beast }

with test_tabs

test "a first visit shows the anteater's family" {
  tab = open_tab("/")
  expect tab.count(css(".relative")) == 4
  expect tab.count(css("{baby} .stroke")) == Example.anteater.drawing().strokes.size
}

test "pressing things at random breaks nothing" {
  set_time_limit(3m)
  open_beast().run_random_steps(40)
}
