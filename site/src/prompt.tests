// What the page says of an animal that's thin.
import test_tabs { css }
import ./drawing { Drawing }
import ./steps { draw, everyone, open_with, prompt, tap_at }

const fatter = "It's too thin to have a family. Make it fatter!"

fn snake(half: Int) -> List<(Int, Int)> {
  (top, bottom) = (700 - half, 700 + half)
  [(100, 700), (400, top), (1800, top), (1900, 700), (1800, bottom), (400, bottom), (100, 700)]
}

test "a long snake gets a family" with test_tabs {
  tab = open_with(Drawing {})
  draw(tab, snake(40))
  expect prompt(tab) == "All drawn? Tap its head!"
  tap_at(tab, 1800, 700)
  expect everyone.all(who => tab.count(css("{who} .stroke")) == 1)
}

test "one that's far thinner is told to be fatter" with test_tabs {
  tab = open_with(Drawing {})
  draw(tab, snake(10))
  expect prompt(tab) == fatter
  tap_at(tab, 1800, 700)
  expect prompt(tab) == fatter
}
