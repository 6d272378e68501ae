import ./drawing { Dot, Ink, Tip }

const tablet = Screen { width: 1000.0, height: 700.0 }

test "a sheet has the stage's shape, and keeps still for what's drawn on it" {
  sheet = Rect { left: 0.0, top: -75.0, right: 2000.0, bottom: 1325.0 }
  expect tablet.sheet_view(none) == sheet
  expect tablet.sheet_view(Rect { left: 0.0, top: 0.0, right: 900.0, bottom: 1325.0 }) == sheet
}

test "a drawing from a wider screen is shown whole" {
  view = tablet.sheet_view(Rect { left: -1000.0, top: 0.0, right: 3000.0, bottom: 500.0 })
  expect view == Rect { left: -1000.0, top: -775.0, right: 3000.0, bottom: 2025.0 }
}

test "a pointer is placed on the paper, and can't leave it" {
  view = tablet.sheet_view(none)
  expect tablet.point_at(view, 250.0, 350.0) == point(500.0, 625.0)
  expect tablet.point_at(view, -40.0, 900.0) == point(0.0, 1325.0)
}

test "a family is shown whole and centered, on a screen of any shape" {
  screen =
    each(tablet, Screen { width: 360.0, height: 520.0 }, Screen { width: 800.0, height: 100.0 })
  family = Rect { left: -1500.0, top: 100.0, right: 1900.0, bottom: 1100.0 }
  view = screen.family_view(family)
  expect view.joined(family) == view and (view.center() - family.center()).length() < 0.001
  expect (view.width() / view.height()).is_near(screen.aspect(), 0.001)
}

test "a family is shown between the prompt and the buttons, however much room those take" {
  (above, below) = each((42.0, 48.0), (120.0, 48.0), (10.0, 120.0))
  screen = Screen { width: 500.0, height: 220.0, above, below }
  view = screen.family_view(Rect { left: 0.0, top: 100.0, right: 900.0, bottom: 1100.0 })

  // The family has a margin of 30 round it.
  expect screen.point_at(view, 0.0, above).y.is_near(70.0, 0.001)
  expect screen.point_at(view, 0.0, 220.0 - below).y.is_near(1130.0, 0.001)
}

fn dab(dot: Dot, tip: Tip) -> Stroke { Stroke { ink: Ink { tip, color: :ink }, dots: [dot] } }

test "a view is widened about its center, just enough for the edge of the paint" {
  view = Rect { left: 0.0, top: 0.0, right: 1000.0, bottom: 500.0 }
  expect widened(view, []) == view and widened(view, [dab(Dot { x: 993, y: 7 }, :pen)]) == view
  expect widened(view, [dab(Dot { x: 1473, y: 250 }, :brush)])
    == Rect { left: -500.0, top: -250.0, right: 1500.0, bottom: 750.0 }
}

test "a widened view has all the scenery, keeps its shape, and isn't moved by more that's in it" (
  dots: List<Dot>,
  more: Dot,
) {
  sheet = each(tablet, Screen { width: 360.0, height: 520.0 }).sheet_view(none)
  scenery = dots.map(dot => dab(dot, :brush))
  view = widened(sheet, scenery)
  expect dots.all(dot => view.padded(-26.999).has(dot.point()))
  expect (view.width() / view.height()).is_near(sheet.width() / sheet.height(), 0.001)
  if view.padded(-27.001).has(more.point()) {
    expect widened(sheet, scenery + [dab(more, :brush)]) == view
  }
}
