// The family on a walk.
import test_tabs { wait }
import ./geometry { distance, point }
import ./readings { adult, baby, everyone, path_points, placed }
import ./steps { open_beast, tap_at }

with test_tabs

test "a walk moves everyone's legs, and they stand still again to be drawn on" {
  tab = open_beast()
  tab.set_frame_rate(20)
  standing = everyone.map(who => path_points(tab, "{who} .stroke"))
  tab.click("Walk")
  wait(300ms)
  for i, who in everyone {
    walking = path_points(tab, "{who} .stroke")
    expect walking != standing[i] and walking.size == standing[i].size
  }

  tap_at(tab, 800, 700)
  expect tab.attribute("Walk", "aria-pressed") == "false"
  expect everyone.map(who => path_points(tab, "{who} [data-ink=pen]")) == standing
}

test "a walk ends with the family that was taking it" {
  tab = open_beast()
  tab.click("Walk")
  tab.click("Draw my own")
  wait(1s)
  tab.click("Undo")
  expect tab.attribute("Walk", "aria-pressed") == "false"
}

test "the baby keeps its seat as the adult bobs along" {
  tab = open_beast()
  tab.set_frame_rate(20)
  origin = point(0.0, 0.0)
  seated = placed(tab, baby, origin)
  tab.click("Walk")
  wait(300ms)
  bob = placed(tab, adult, origin)
  expect bob.y < -5.0 and distance(placed(tab, baby, origin), seated + bob) < 0.01
}
