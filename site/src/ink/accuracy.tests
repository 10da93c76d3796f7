// Deviation is measured from the swept edge, so these hold that edge to the nib's true path.
import math { pi, tau }
import ../geometry/vector { Vector }
import ../outline/reader { distance, is_filled }
import ../pen/spine { Station, fine_stations, stations }
import ../pen/stroke { Nib, Stroke }
import ./model { Tangle, through }
import ./edges as swept { swept_edges }

const most_miss = 0.2

fn edges_of(stroke: Stroke) -> List<List<Vector>> {
  swept_edges(stroke.nib, stations(stroke)).map(edge => edge.map(point => point.place()))
}

fn half_size(nib: Nib, station: Station) -> Vector {
  Vector { x: nib.width_at(station.pressure), y: F64(nib.thickness) } / 2.0
}

// Places on the nib's rim. A flat nib's include its corners.
fn rim(nib: Nib, station: Station) -> List<Vector> {
  half = half_size(nib, station)
  List.filled_by(16, i => {
    round = Vector.toward(tau * F64(i) / 16.0)
    corner = if nib.shape == :oval { round } else { round / max(round.x.abs(), round.y.abs()) }
    station.center
      + station.axis() * (half.x * corner.x)
      + station.axis().perpendicular() * (half.y * corner.y)
  })
}

// Whether a place is under the nib, or no more than `most_miss` outside it.
fn is_near_nib(place: Vector, nib: Nib, station: Station) -> Bool {
  (half, offset) = (half_size(nib, station), place - station.center)
  at = Vector { x: station.axis().dot(offset).abs(), y: station.axis().cross(offset).abs() }
  to_box = max(at.x - half.x, 0.0).hypot(max(at.y - half.y, 0.0))
  if to_box > most_miss { return false }
  if nib.shape == :flat or (at.x / half.x).hypot(at.y / half.y) <= 1.0 { return true }

  // The nearest place on the oval is where its rim is at right angles to the way there.
  var low = 0.0, high = pi / 2.0, nearest = Vector {}
  for _ in 0..24 {
    middle = (low + high) / 2.0
    nearest = Vector { x: half.x * middle.cos(), y: half.y * middle.sin() }
    along = Vector { x: -half.x * middle.sin(), y: half.y * middle.cos() }
    if (at - nearest).dot(along) > 0.0 { low = middle } else { high = middle }
  }

  at.distance_to(nearest) <= most_miss
}

pub fn expect_nib_near_edge(stroke: Stroke) {
  edges = edges_of(stroke)
  for station in fine_stations(stroke, 23) {
    for place in rim(stroke.nib, station) {
      expect is_filled(edges, place) or edges.any(edge => distance(place, edge) <= most_miss)
    }
  }
}

test "the nib is never far outside the edge" (tangle: Tangle) {
  set_time_limit(120s)
  expect_nib_near_edge(tangle.stroke())
}

// Tries about this many places around each edge.
pub fn expect_edge_near_nib(stroke: Stroke, tries: Int) {
  path = fine_stations(stroke, 3000)
  for edge in edges_of(stroke) {
    for i in 1..edge.size by 1 + edge.size / tries {
      place = (edge[i - 1] + edge[i]) / 2.0
      expect path.any(station => is_near_nib(place, stroke.nib, station))
    }
  }
}

test "the edge is never far outside the nib" (tangle: Tangle) {
  set_time_limit(120s)
  expect_edge_near_nib(tangle.stroke(), 24)
}

test "the edge follows the short sides of a thick, flat nib as it turns" {
  var stroke =
    through([(300, 300), (330, 300)], Nib { width: 4, thickness: each(31, 40) }, angle: 7)
  stroke.knots[1].angle = -84
  expect_edge_near_nib(stroke, 1000)
}

test "the edge turns where a lighter touch stops narrowing the nib" {
  nib = Nib { shape: each(:flat, :oval), width: 120, thickness: each(26, 33, 40) }
  var stroke = through([(300, 300), (300, 420)], nib, angle: 0)
  (stroke.knots[0].pressure, stroke.knots[1].pressure) = (200, 5)
  expect_edge_near_nib(stroke, 1000)
}

test "the edge follows a sudden swell on a straight spine" {
  nib = Nib { shape: each(:flat, :oval), width: 120, thickness: 1 }
  gap = each(10, 30, 60)
  var stroke = through([(300, 300), (300, 300 + gap), (300, 300 + 2 * gap)], nib, angle: 0)
  for i, pressure in [5, 200, 5] { stroke.knots[i].pressure = pressure }
  expect_edge_near_nib(stroke, 200)
  expect_nib_near_edge(stroke)
}
