import ./drawing { Dot, Drawing }
import ./examples { Example }
import ./geometry { Rect }
import ./sketches { anatomy_of, beast_with_back, oval }

fn ride_on(drawing: Drawing) -> Ride {
  Ride.on(Animal.of(anatomy_of(drawing))) else panic("there's no seat")
}

fn Ride.lies_between(self, left: F64, right: F64) -> Bool { @seat.all(p => left <= p.x <= right) }

test "the baby sits on the level end of the back, whichever end that is" {
  at_rear = ride_on(beast_with_back([(200, 450), (750, 450), (950, 600), (1150, 430), (1380, 560)]))
  expect at_rear.lies_between(200.0, 760.0) and at_rear.pose.position.y.is_near(450.0, 1.0)

  at_front = ride_on(beast_with_back([(200, 600), (400, 430), (620, 600), (820, 500), (1380, 500)]))
  expect at_front.lies_between(810.0, 1390.0) and at_front.pose.position.y.is_near(500.0, 1.0)
}

test "a level ledge that's too short is passed over for a gentle slope that's long enough" {
  ride = ride_on(beast_with_back([(200, 400), (420, 400), (520, 600), (700, 480), (1380, 520)]))

  // The least rise comes from starting just before the crest at x = 700, and ending as far below
  // it.
  expect ride.lies_between(660.0, 1130.0)
  expect 2.0 < ride.pose.degrees < 5.0
}

test "the seat is as long as the baby's body, whose belly is on it" {
  animal = Animal.of(anatomy_of(each(Example.all).drawing()))
  ride = Ride.on(animal) else panic("there's no seat")
  cell_size = animal.anatomy.shape.grid.cell_size
  expect F64(ride.seat.size) * cell_size
    >= animal.body_bounds(animal.baby).width() * ride.pose.scale
  seat = Rect.around(ride.seat) else panic("the seat is empty")
  expect seat.has(ride.pose.place(animal.belly(animal.baby)))
}

test "the top of a head isn't a back, however flat it is" {
  ride = ride_on(beast_with_back([(200, 500), (500, 430), (800, 500), (1100, 430), (1380, 500)]))
  expect ride.lies_between(200.0, 1400.0)
}

test "an animal whose head covers its body has no seat" {
  bear = [oval(1000.0, 800.0, 200.0, 200.0), oval(1000.0, 450.0, 330.0, 300.0)]
  anatomy = anatomy_of(Drawing { strokes: bear.list(), head: Dot { x: 1000, y: 400 } })
  expect Ride.on(Animal.of(anatomy)) is none
}
