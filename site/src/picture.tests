// These read back the file that Save picture makes.
import test_tabs { BrowserTab, wait }
import ./drawing { Drawing }
import ./geometry { point }
import ./steps { baby, open_with, placed, tap_at }

with test_tabs

fn saved_picture(tab: BrowserTab) -> Text {
  earlier = tab.downloads().size
  tab.click("Save picture")
  [file] = tab.downloads()[earlier..] else panic("there should be one more download")
  file.text()
}

test "the elephants' picture is the same while they arrive, once they have, and in mid-jump" {
  set_time_limit(2m)
  tab = open_with(Drawing {})
  tab.set_frame_rate(10)
  tab.click("Animals")
  tab.click("Elephant")
  var pictures = List<Text>()
  for pause in [300ms, 1200ms, 3500ms] {
    wait(pause)
    pictures.push(saved_picture(tab))
  }

  middle = point(1000.0, 500.0)
  seated = placed(tab, baby, middle)
  tap_at(tab, seated.x.to_int_clamped(), seated.y.to_int_clamped())
  wait(300ms)
  pictures.push(saved_picture(tab))
  expect placed(tab, baby, middle).y < seated.y - 50.0
  expect pictures.map(picture => picture == pictures[2]) == [true, true, true, true]
}
