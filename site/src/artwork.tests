import test_tabs { BrowserTab, css }
import ./beasts { Beast, line_through }
import ./drawing { Drawing }
import ./examples { Example }
import ./geometry { Point, distance, mean, nearest_on_line }
import ./readings { everyone, path_borders, path_points }
import ./sketches { encloses }
import ./steps { open_with, tap_at }

with test_tabs

// Paint is seen through a relative's clip path, or through a mask of lines.
fn shows_paint_at(tab: BrowserTab, who: Str, p: Point) -> Bool {
  lines = List.filled_by(
    tab.count(css("{who} mask path")),
    i => path_points(tab, "{who} mask path:nth-of-type({i + 1})"),
  )
  encloses(path_borders(tab, "{who} clipPath path"), p)
    or lines.any(line => nearest_on_line(p, line) is some(near) and distance(near, p) < 7.0)
}

test "a dab of paint on the cat's stick leg shows on everyone" {
  tab = open_with(Example.cat.drawing())
  tap_at(tab, 790, 1000)
  for number, who in everyone {
    expect tab.attribute(css("{who} use[mask='url(#sticks-{number})']"), "href")
      == "#paint-{number}"
    expect tab.count(css("{who} #paint-{number}, {who} mask#sticks-{number}")) == 2
    expect shows_paint_at(tab, who, path_points(tab, "{who} [data-ink=brush]:nth-of-type(4)")[0])
  }
}

test "paint shows on every part of everyone, however thin the part is" {
  set_time_limit(2m)
  width = each(0, 2, 20)
  figure = Beast { leg_width: width, snout_width: width, leg_spread: each(0, 20) }.figure()
  places = [mean(figure.body), mean(figure.head)]
    + (figure.legs + [figure.snout]).map(limb => limb.root.mix(limb.tip, 0.7))
  dabs = places.map(p => line_through([p], :brush))
  tab = open_with(Drawing { ..figure.drawing, strokes: figure.drawing.strokes + dabs })
  for who in everyone {
    for i in 1..=dabs.size {
      expect shows_paint_at(
        tab,
        who,
        path_points(tab, "{who} [data-ink=brush]:nth-of-type({i})")[0],
      )
    }
  }
}
