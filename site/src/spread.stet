// Distances on a grid, found by spreading out from some cells to all the others.
import ./grid { Grid }

// A step to the side costs 5 and a diagonal one 7, which is close to the true ratio.
const side_cost = 5

const moves: List<(Int, Int, Int)> = [
  (1, 0, 5), (-1, 0, 5), (0, 1, 5), (0, -1, 5),
  (1, 1, 7), (-1, 1, 7), (1, -1, 7), (-1, -1, 7),
]

// For each cell, how far it is on the paper from the nearest source, and which cell that is.
pub data Spread { distance: List<F64>, source: List<Int> }

// Entering a cell costs `toll` times as much as usual. A source with a `head_start` is that much
// nearer to everything, so it has a negative distance itself.
pub fn spread(
  grid: Grid,
  sources: [Int],
  head_start: fn(Int) -> F64,
  toll: fn(Int) -> Int,
) -> Spread {
  require not sources.is_empty()

  unit = grid.cell_size / F64(side_cost)
  leads = sources.map(cell => (head_start(cell) / unit).to_int_clamped(0))
  longest_lead = leads.max() else 0
  var front = Front {
    cost: List.filled(grid.count(), Int.max_value()),
    source: List.filled(grid.count(), 0),
  }

  for i, cell in sources { front.offer(cell, longest_lead - leads[i], cell) }

  var cost = 0
  while cost < front.waiting.size {
    for cell in front.waiting[cost].take() {
      if front.cost[cell] < cost { continue }
      for (across, down, length) in moves {
        next = grid.neighbor(cell, across, down) else continue
        front.offer(next, cost + length * toll(next), front.source[cell])
      }
    }

    cost += 1
  }

  Spread { distance: front.cost.map(it => F64(it - longest_lead) * unit), source: front.source }
}

// How far each cell is from the nearest source, as the crow flies.
pub fn distances(grid: Grid, sources: [Int]) -> List<F64> {
  spread(grid, sources, _ => 0.0, _ => 1).distance
}

// `waiting[cost]` has the cells that have been reached at that cost, and not yet left.
type Front { cost: List<Int>, source: List<Int>, waiting: List<List<Int>> = [] }

fn Front.offer(edit self, cell: Int, cost: Int, source: Int) {
  if cost >= @cost[cell] { return }
  @cost[cell] = cost
  @source[cell] = source
  while @waiting.size <= cost { @waiting.push([]) }
  @waiting[cost].push(cell)
}
