import ../geometry/vector { Vector }
import ../outline/reader { distance, is_filled }
import ../pen/spine { stations }
import ../samples/starters
import ./model { Spin }

test "no starter's track is crowded, so each is resolved whole" {
  for stroke in starters.samples().flat_map(sample => sample.strokes) {
    expect not is_crowded(sweep.track(stroke.nib, stations(stroke)))
  }
}

fn places_of(edges: [Edge]) -> List<List<Vector>> {
  edges.map(edge => edge.map(point => point.place()))
}

// A longer spin would take minutes to resolve whole.
test "sweeping by halves gives the ink that sweeping whole does, to a twentieth of a pixel" (
  spin: Spin,
) {
  set_time_limit(120s)
  (nib, all) = (spin.stroke().nib, stations(spin.stroke()))
  found = all[..min(all.size, 40)]
  (halved, whole) =
    (places_of(swept_edges(nib, found)), places_of(folds.edges(sweep.track(nib, found))))
  for (edges, others) in [(halved, whole), (whole, halved)] {
    for edge in edges {
      for at in 0..edge.size by 1 + edge.size / 100 {
        expect is_filled(others, edge[at]) or others.any(it => distance(edge[at], it) <= 0.05)
      }
    }
  }
}
