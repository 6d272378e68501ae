// What the sentence above the drawing says.
import test_tabs { css }
import ./drawing { Dot, Drawing }
import ./readings { baby, prompt }
import ./sketches { bear }
import ./steps { draw, draw_beast, open_with, tap_at }

with test_tabs

test "the page leads a child from a blank sheet to a family" {
  tab = open_with(Drawing {})
  expect prompt(tab) == "Draw a big grown-up animal, from the side."
  draw(tab, [(300, 450), (500, 450)])
  expect prompt(tab) == "Keep going! Join up the line to give it a body."
  draw_beast(tab)
  expect prompt(tab) == "All drawn? Tap its head!"
  expect tab.count(css(".relative")) == 0

  tap_at(tab, 1620, 390)
  expect prompt(tab) == "Paint a stripe on the grown-up, and everyone gets one!"
  expect tab.count(css(".relative")) == 4
  expect tab.count(css("{baby} .stroke")) == 4

  tab.click("Undo")
  expect prompt(tab) == "All drawn? Tap its head!"
  expect tab.count(css(".stroke")) == 4
}

test "the page says why a baby isn't riding" {
  tab = open_with(bear)
  expect prompt(tab) == "Its back is too short to ride on, so the baby walks."
}

test "it says so too when the pen or the Head tool has just taken the seat away" {
  tab = open_with(Drawing { ..bear, head: Dot { x: 1000, y: 900 } })
  tab.click("Head")
  expect prompt(tab) == "Wrong end? Tap where the grown-up's head really is."
  tap_at(tab, 1000, 400)
  expect prompt(tab) == "Its back is too short to ride on, so the baby walks."
  tab.click("Pen")
  expect prompt(tab) == "Its back is too short to ride on, so the baby walks."
  tab.click("Eye")
  expect prompt(tab) == "Tap the grown-up to give it an eye."
}
