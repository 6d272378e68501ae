// These read back the file that Save picture makes.
import test_tabs { BrowserTab, css, wait }
import ./drawing { Drawing }
import ./geometry { point }
import ./readings { attribute_of, baby, family_on, placed, stage }
import ./steps { open_beast, open_with, saved_picture, settle, tap_at }

with test_tabs

test "the elephants' picture is the same while they arrive, once they have, and in mid-jump" {
  set_time_limit(2m)
  tab = open_with(Drawing {})
  tab.set_frame_rate(10)
  tab.click("Animals")
  tab.click("Elephant")
  var pictures = List<Text>()
  for pause in [300ms, 1200ms, 3500ms] {
    wait(pause)
    pictures.push(saved_picture(tab))
  }

  middle = point(1000.0, 500.0)
  seated = placed(tab, baby, middle)
  tap_at(tab, seated.x.to_int_clamped(), seated.y.to_int_clamped())
  wait(300ms)
  pictures.push(saved_picture(tab))
  expect placed(tab, baby, middle).y < seated.y - 50.0
  expect pictures.map(picture => picture == pictures[2]) == [true, true, true, true]
}

fn framing_on(tab: BrowserTab) -> (Text, Text) {
  (attribute_of(tab, "#stage", "viewBox"), attribute_of(tab, "#stage .meadow", "transform"))
}

// The file has to have the stage's framing, and each relative's place and shape.
fn expect_as_on_stage(picture: Str, tab: BrowserTab) {
  ((view, meadow), family) = (framing_on(tab), family_on(tab))
  expect picture.contains(" viewBox=\"{view}\"") and picture.contains(" transform=\"{meadow}\"")
  for one in [family.grown_up] + family.young {
    expect picture.contains(" transform=\"{one.transform}\"")
    expect ([one.coat] + one.lines).all(path => picture.contains(" d=\"{path}\""))
  }
}

// Each of these leaves the stage showing something that won't last.
type Stir = open_dinosaur | more_young | new_head | hold_crayon_on_baby | hold_eraser_on_outline

fn stir_up(tab: BrowserTab, stir: Stir) {
  match stir {
    :open_dinosaur => for label in ["Animals", "Dinosaur"] { tab.click(label) }
    :more_young => tab.click("More young")
    :new_head => {
      tab.click("Head")
      tap_at(tab, 300, 700)
    }
    :hold_crayon_on_baby => {
      tab.click("Crayon")
      seated = placed(tab, baby, point(900.0, 550.0))
      tab.point_at(stage(), seated.x, seated.y)
      tab.pointer_down()
    }
    :hold_eraser_on_outline => {
      tab.click("Eraser")
      tab.point_at(stage(), 800.0, 900.0)
      tab.pointer_down()
    }
  }
}

test "whatever is going on, the file has the family as it will settle, and the stage goes on" {
  set_time_limit(2m)
  (stir, has_parts) = (each(Stir.all), each(false, true))
  tab = open_beast()
  tab.set_frame_rate(10)
  if has_parts { tab.click("Parts") }
  stir_up(tab, stir)
  wait(300ms)

  moving = (framing_on(tab), family_on(tab), tab.count(css(".stroke")))
  tab.press_in("Save picture", "enter")
  expect (framing_on(tab), family_on(tab), tab.count(css(".stroke"))) == moving

  // Undo drops a line or a rub that's under way.
  if stir is :hold_crayon_on_baby | :hold_eraser_on_outline { tab.press("ctrl+z") }
  settle()
  expect (framing_on(tab), family_on(tab), tab.count(css(".stroke"))) != moving
  picture = tab.downloads()[0].text()
  expect_as_on_stage(picture, tab)
  for name in ["data-number", "data-ink", "data-part"] {
    expect picture.split_text(" {name}=").list().size - 1 == tab.count(css("[{name}]"))
  }
}

test "a walking family is saved in mid-stride, and walks on" {
  tab = open_beast()
  tab.set_frame_rate(10)
  tab.click("Walk")
  wait(400ms)
  expect_as_on_stage(saved_picture(tab), tab)
  striding = family_on(tab).grown_up.coat
  wait(200ms)
  expect family_on(tab).grown_up.coat != striding
    and tab.attribute("Walk", "aria-pressed") == "true"
}

test "the saved picture has the whole family, once there is one" {
  tab = open_beast()
  tab.click("Save picture")
  [file] = tab.downloads() else panic("there should be one download")
  expect file.name == "animal-family.svg"
  expect file.text().starts_with(`<svg xmlns="http://www.w3.org/2000/svg"`)
  expect file.text().split_text(`data-ink="pen"`).list().size == 4 + 1

  tab.click("Draw my own")
  expect tab.is_disabled("Save picture")
}
