// Where a relative stands in the picture, and how large it is.
import ./geometry { Point, Rect, mix, point }

// The relative is scaled and tilted about its own point `anchor`, which is then put at `position`.
pub data Pose { anchor: Point, position: Point, scale: F64 = 1.0, degrees: F64 = 0.0 }

// Leaves everything where it was drawn.
pub fn Pose.unmoved(anchor: Point) -> Pose { Pose { anchor, position: anchor } }

pub fn Pose.place(self, p: Point) -> Point {
  angle = @degrees.to_radians()
  @position + (p - @anchor).rotate(point(angle.cos(), angle.sin())) * @scale
}

pub fn Pose.place_rect(self, rect: Rect) -> Rect {
  corners = [
    point(rect.left, rect.top),
    point(rect.right, rect.top),
    point(rect.left, rect.bottom),
    point(rect.right, rect.bottom),
  ]
  Rect.around(corners.map(corner => @place(corner))) else panic("there are four corners")
}

pub fn Pose.lifted(self, by: F64) -> Pose { Pose { ..self, position: @position - point(0.0, by) } }

pub fn Pose.toward(self, other: Pose, share: F64) -> Pose {
  Pose {
    anchor: @anchor.mix(other.anchor, share),
    position: @position.mix(other.position, share),
    scale: mix(@scale, other.scale, share),
    degrees: mix(@degrees, other.degrees, share),
  }
}
