// Two rows of three knots, whose springs want the first gap to be 3 wide and the second 0.5.
fn ladder() -> Sheet {
  knots = List.filled_by(6, i => point(F64(i % 3), F64(i / 3)))
  var springs = List<Spring>()
  for from in [0, 1, 3, 4] {
    wanted = point(if from % 3 == 0 { 3.0 } else { 0.5 }, 0.0)
    springs.push(Spring { from, to: from + 1, wanted, stiffness: 1.0 })
  }

  for from in 0..3 {
    springs.push(Spring { from, to: from + 3, wanted: point(0.0, 2.0), stiffness: 1.0 })
  }

  Sheet { width: 3, knots, springs }
}

test "springs that agree all get what they want" {
  var sheet = ladder()
  sheet.settle()
  expect (sheet.knots[1] - sheet.knots[0] - point(3.0, 0.0)).length() < 0.01
  expect (sheet.knots[5] - sheet.knots[0] - point(3.5, 2.0)).length() < 0.01
}

test "where springs disagree, the stiffer wins and the border stays straight" {
  var sheet = ladder()
  sheet.springs[4] = Spring { from: 0, to: 3, wanted: point(0.0, 7.0), stiffness: 8.0 }
  sheet.settle()
  for column in 0..3 {
    expect (sheet.knots[column + 3].y - sheet.knots[column].y).is_near(6.0, 0.01)
  }

  expect sheet.knots[0].y == sheet.knots[2].y
}
