// A mark made on a youngster, or in the sky, isn't part of the adult. If it were kept, it would
// turn up in the air beside every relative.
import ./drawing { Stroke }
import ./geometry { is_in_reach, points_along }
import ./silhouette { Silhouette }
import ./touch { touches }

// A mark may be this far from the lines that are there, as a pom-pom is from a hat.
const reach = 60.0

pub fn is_stray(stroke: Stroke, others: [Stroke], shape: Silhouette) -> Bool {
  way = points_along(stroke.points(), reach / 4.0)
  if way.any(p => touches(p, shape)) { return false }

  // The brush shows only inside the outline.
  if stroke.ink.tip == :brush { return true }
  lines = others.filter(other => other.ink.tip != :brush).map(other => other.points())
  not lines.any(line => way.any(p => is_in_reach(p, line, reach)))
}
