// Shows the parts that the page has found, each in its own color.
import ./anatomy { Kind }
import ./animal { Animal }
import ./borders { borders_where }
import ./geometry { Point }
import ./lines { carried_region, path_through }
import ./net { Knot, Net }
import ./scene

pub var are_shown = false

pub fn toggle() { @are_shown = not @are_shown }

table tint(kind: Kind) -> Literal {
  :body  => "#ffe3a1"
  :head  => "#ff9d94"
  :neck  => "#ffbd78"
  :snout => "#f2a5ee"
  :ear   => "#b9a6f7"
  :leg   => "#8fcdf7"
  :tail  => "#7fdcc0"
  :crest => "#c9cdd6"
}

const seat_color: Literal = "#d6246e"

data Region { kind: Kind, borders: List<List<Knot>> }

// There's one for each kind of part that the animal has.
live regions = scene.animal.map(animal => regions_of(animal)) else []

fn regions_of(animal: Animal) -> List<Region> {
  anatomy = animal.anatomy
  kinds_in(animal).map(kind => {
    borders =
      borders_where(anatomy.shape, cell => anatomy.parts[anatomy.part_of[cell]].kind == kind)
    Region { kind, borders: borders.map(border => animal.lattice.pin_line(border)) }
  })
}

fn kinds_in(animal: Animal) -> List<Kind> {
  Kind.all.filter(kind => animal.anatomy.parts.any(part => part.kind == kind))
}

pub view Regions(animal: Animal, net: Net) {
  for region in @regions key region.kind {
    <path
      data-part={region.kind.name}
      d={carried_region(region.borders, animal.lattice, net)}
      fill={tint(region.kind)}
    />
  }
}

pub view Seat(along: [Point]) {
  <path
    class="seat"
    d={path_through(along)}
    fill="none"
    stroke={seat_color}
    stroke-width="18"
    stroke-linecap="round"
    stroke-linejoin="round"
  />
}

pub view Legend(animal: Animal, has_seat: Bool) {
  <ul class="legend" aria-label="Parts that were found">
    for kind in kinds_in(animal) {
      count = animal.anatomy.parts.count(part => part.kind == kind)
      <li>
        <span style.background-color={tint(kind)}></span>
        if count == 1 { "{kind.name}" } else { "{count} {kind.name}s" }
      </li>
    }
    if has_seat {
      <li><span style.background-color={seat_color}></span>"flattest seat"</li>
    }
  </ul>
}
