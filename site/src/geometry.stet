// Points and rectangles on the paper, where y points down.
import vectors

pub type Point = vectors.Vec2<F64>

pub fn point(x: F64, y: F64) -> Point { vectors.vec2(x, y) }

pub fn distance(a: Point, b: Point) -> F64 { (a - b).length() }

pub fn mix(from: F64, to: F64, share: F64) -> F64 { from + (to - from) * share }

pub fn mean(points: [Point]) -> Point {
  require not points.is_empty()

  point(points.sum(p => p.x), points.sum(p => p.y)) / F64(points.size)
}

// The angle at which some points run downhill from left to right, going by their two halves.
pub fn slope_of(points: [Point]) -> F64 {
  half = points.size.ceil_div(2)
  across = mean(points.last_items(half)) - mean(points.first_items(half))
  across.y.atan2(across.x)
}

// Points on a line through `corners`, with each no further than `step` from the one before.
pub fn points_along(corners: [Point], step: F64) -> List<Point> {
  var points = corners.first_items(1).list()
  for i in 1..corners.size {
    pieces = (distance(corners[i - 1], corners[i]) / step).to_int_clamped(0) + 1
    for piece in 1..=pieces {
      points.push(corners[i - 1].mix(corners[i], F64(piece) / F64(pieces)))
    }
  }

  points
}

// The point between `from` and `to` that is closest to `target`.
pub fn nearest_on_segment(target: Point, from: Point, to: Point) -> Point {
  along = to - from
  if along.length_squared() == 0.0 { return from }
  from + along * ((target - from).dot(along) / along.length_squared()).clamp(0.0, 1.0)
}

// The point on a line through `points` that is closest to `target`.
pub fn nearest_on_line(target: Point, points: [Point]) -> Point? {
  var nearest = try points.first()
  for i in 1..points.size {
    candidate = nearest_on_segment(target, points[i - 1], points[i])
    if distance(candidate, target) < distance(nearest, target) { nearest = candidate }
  }

  nearest
}

// Whether a point is no further than `reach` from a line through `points`.
pub fn is_in_reach(target: Point, points: [Point], reach: F64) -> Bool {
  for i in 1..points.size {
    near = nearest_on_segment(target, points[i - 1], points[i])
    if distance(near, target) <= reach { return true }
  }

  points.first() is some(start) and distance(start, target) <= reach
}

pub data Rect { left: F64, top: F64, right: F64, bottom: F64 }

pub fn Rect.around(points: [Point]) -> Rect? {
  var low = try points.first()
  var high = low
  for p in points {
    low = low.min(p)
    high = high.max(p)
  }

  Rect { left: low.x, top: low.y, right: high.x, bottom: high.y }
}

pub fn Rect.width(self) -> F64 { @right - @left }
pub fn Rect.height(self) -> F64 { @bottom - @top }
pub fn Rect.longest_side(self) -> F64 { max(@width(), @height()) }
pub fn Rect.center(self) -> Point { point(@left + @right, @top + @bottom) / 2.0 }

pub fn Rect.has(self, p: Point) -> Bool { @left <= p.x <= @right and @top <= p.y <= @bottom }

pub fn Rect.nearest(self, p: Point) -> Point {
  p.max(point(@left, @top)).min(point(@right, @bottom))
}

pub fn Rect.padded(self, by: F64) -> Rect {
  Rect { left: @left - by, top: @top - by, right: @right + by, bottom: @bottom + by }
}

pub fn Rect.joined(self, other: Rect) -> Rect {
  Rect {
    left: min(@left, other.left),
    top: min(@top, other.top),
    right: max(@right, other.right),
    bottom: max(@bottom, other.bottom),
  }
}

pub fn Rect.toward(self, other: Rect, share: F64) -> Rect {
  Rect {
    left: mix(@left, other.left, share),
    top: mix(@top, other.top, share),
    right: mix(@right, other.right, share),
    bottom: mix(@bottom, other.bottom, share),
  }
}
