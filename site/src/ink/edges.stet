// Finds the edges of the ink that a nib leaves along some stations.
//
// A nib that turns on the spot, or slides along its own rim, lays its track over itself hundreds of
// times, and resolving that all at once would take minutes. So a crowded track is swept in two
// halves, and only their edges are resolved together. The halves share a station, so they overlap
// by a whole footprint, and leave no seam.
import ../geometry/grid { Point }
import ../geometry/lines { Line, lines_of }
import ../geometry/nearness { is_near_line }
import ../outline/contour { Edge }
import ../pen/spine { Station }
import ../pen/stroke { Nib }
import ./folds
import ./sweep

// Two lines are a pair if they start in one square of this many steps. Handwriting has less than
// half a pair for each line.
const square_size = 200
const most_pairs_a_line = 2

// A half's edge may be straightened by this many steps, over this many of its lines at a time.
const most_ripple = 1
const most_lines_joined = 32

pub fn swept_edges(nib: Nib, stations: [Station]) -> List<Edge> {
  track = sweep.track(nib, stations)
  if stations.size <= 2 or not is_crowded(track) { return folds.edges(track) }

  middle = stations.size / 2
  halves = swept_edges(nib, stations[..=middle]) + swept_edges(nib, stations[middle..])
  folds.edges(halves.flat_map(edge => lines_of(without_ripples(edge))))
}

fn is_crowded(track: [Line]) -> Bool {
  var counts = Map<(Int, Int), Int>(), pairs = 0
  for line in track {
    square = (line.start.x.floor_div(square_size), line.start.y.floor_div(square_size))
    edit count = counts.get_or_insert(square, 0)
    pairs += count
    count += 1
    if pairs > most_pairs_a_line * track.size { return true }
  }

  false
}

// Rounding leaves ripples where lines lie side by side. Two rippled edges would cross at each one,
// and hand on more of them than either had.
fn without_ripples(edge: Edge) -> List<Point> {
  var kept: List<Point> = [edge[0]], from = 0
  for to in 2..edge.size {
    if to - from > most_lines_joined
        or not edge[from + 1..to].all(it => is_near_line(it, edge[from], edge[to], most_ripple)) {
      from = to - 1
      kept.push(edge[from])
    }
  }

  kept + [edge[0]]
}
