// The meadow that the family stands in.
import ./geometry { Point, Rect }

const tuft = "M 0 0 q -1 -9 -7 -14 M 0 0 q 0 -11 1 -19 M 0 0 q 2 -8 8 -13"

const cloud =
  "M 0 0 a 22 22 0 0 1 8 -43 a 34 34 0 0 1 62 -14 a 27 27 0 0 1 42 20 a 19 19 0 0 1 -2 37 Z"

// Each cloud's share of the way across, its distance down and its size.
const clouds = [(0.22, 200.0, 0.9), (0.66, 150.0, 0.6), (0.85, 210.0, 1.1)]

// How far each layer moves for a second's walk. The nearer it is, the faster it goes by.
const cloud_speed = 6.0
const hill_speed = 18.0
const grass_speed = 70.0

// `horizon` is where the grass begins, on the paper, and `travel` is how many seconds the family
// has walked to the right. Inside, everything is measured in thousandths of the picture's typical
// side, from its top left corner.
pub view Meadow(view: Rect, horizon: F64, travel: F64) {
  live unit = (view.width() * view.height()).sqrt() / 1000.0
  live width = view.width() / @unit
  live height = view.height() / @unit
  live grass = (horizon - view.top) / @unit

  <g
    class="meadow"
    transform="translate({view.left} {view.top}) scale({@unit})"
    clip-path="url(#picture)"
  >
    <clipPath id="picture"><rect width={@width} height={@height}/></clipPath>
    <Sky width={@width} height={max(@grass, 0.0) + 40.0} drift={travel * cloud_speed}/>
    <path
      d={hills(@width, @grass - 45.0, @height, 340.0, 70.0, travel * hill_speed)}
      fill="#cfe6c0"
    />
    <path d={hills(@width, @grass, @height, 620.0, 26.0, travel * grass_speed)} fill="#b4da8e"/>
    for i in 0..34 {
      x = wrapped(scattered(i, 0.7549) * @width - travel * grass_speed, @width, 12.0)
      y = @grass + 45.0 + scattered(i, 0.5698) * (@height - @grass - 45.0)
      <g transform="translate({x} {y})">
        if i * i % 7 == 1 { <Daisy/> } else { <Tuft/> }
      </g>
    }
  </g>
}

view Sky(width: F64, height: F64, drift: F64) {
  <linearGradient id="sky" x2="0" y2="1">
    <stop offset="0" stop-color="#bfe3f5"/>
    <stop offset="1" stop-color="#fdf6dd"/>
  </linearGradient>
  <rect width={width} height={height} fill="url(#sky)"/>
  <circle cx={width * 0.1} cy="150" r="74" fill="#fff3bd" opacity="0.6"/>
  <circle cx={width * 0.1} cy="150" r="50" fill="#ffdf70"/>
  for i, (across, down, size) in clouds key i {
    x = wrapped(across * width - drift, width, 160.0)
    <path d={cloud} fill="#fff" opacity="0.85" transform="translate({x} {down}) scale({size})"/>
  }
}

view Tuft() {
  <path d={tuft} fill="none" stroke="#8fc06c" stroke-width="3" stroke-linecap="round"/>
}

view Daisy() {
  <path d="M 0 0 v -14" stroke="#8fc06c" stroke-width="3" stroke-linecap="round"/>
  <path
    d="M 0 -23 h 0 M 5 -19 h 0 M 3 -13 h 0 M -3 -13 h 0 M -5 -19 h 0"
    stroke="#fff"
    stroke-width="7"
    stroke-linecap="round"
  />
  <circle cy="-17.5" r="3" fill="#f9cb4a"/>
}

// A number from 0 to 1. With an irrational step, these look random but never bunch up.
fn scattered(i: Int, step: F64) -> F64 { (F64(i) * step).floor_mod(1.0) }

// Whatever has gone `margin` beyond one side of the picture comes back at the other.
fn wrapped(x: F64, width: F64, margin: F64) -> F64 {
  (x + margin).floor_mod(width + 2.0 * margin) - margin
}

// Rolling ground from `top` down to `bottom`, with a hill or a dip in each `span`.
fn hills(width: F64, top: F64, bottom: F64, span: F64, rise: F64, shift: F64) -> Text {
  left = -(shift + span / 3.0).floor_mod(2.0 * span)
  more = " t {span} 0".repeat((width / span).to_int_clamped(0, 100) + 2)
  "M {left} {bottom} V {top} q {span / 2.0} {-rise} {span} 0{more} V {bottom} Z"
}

pub view Shadow(under: Point, width: F64) {
  <ellipse
    cx={under.x}
    cy={under.y}
    rx={width * 0.62}
    ry={width * 0.06}
    fill="#33292b"
    opacity="0.12"
  />
}
