// The ink's rules, for a nib that turns and spreads on the spot.
import ../geometry/grid { Point }
import ../pen/spine { stations }
import ../pen/stroke { Knot, Nib, Stroke }
import ./accuracy { expect_edge_near_nib, expect_nib_near_edge }
import ./folds { expect_true_edges }
import ./ink { Fit, Ink }
import ./model { Spin }
import ./edges as swept { swept_edges }

fn expect_true_sweep(stroke: Stroke) {
  expect_true_edges(swept_edges(stroke.nib, stations(stroke)), stroke)
  expect_nib_near_edge(stroke)
  expect_edge_near_nib(stroke, 24)
}

test "a spin's edges go once around just what the nib touched, and keep near its path" (
  spin: Spin,
) {
  set_time_limit(120s)
  expect_true_sweep(spin.stroke())
}

// Each touch covers that place, so all of the ink can be seen from there.
test "a nib that stays in one place leaves no hole" (spin: Spin, fit: Fit) {
  set_time_limit(120s)
  var stroke = spin.stroke()
  for edit knot in stroke.knots { (knot.x, knot.y) = (360, 360) }
  outline = Ink(stroke, fit).outline
  expect outline.contours.size == 1 and outline.covers(Point { x: 36_000, y: 36_000 })
}

test "the nibs with the most tangled tracks keep both of those rules over eight knots" {
  set_time_limit(120s)
  (nib, turn, lightest) = each(
    (Nib { shape: :oval, width: 20, thickness: 40 }, 89, 200),
    (Nib { shape: :oval, width: 120, thickness: 1 }, 89, 200),
    (Nib { shape: :flat, width: 120, thickness: 1 }, 89, 200),
    (Nib { shape: :flat, width: 120, thickness: 10 }, 0, 5),
  )

  stroke = Stroke {
    nib,
    knots: List.filled_by(8, i => Knot {
      x: 360,
      y: 360,
      angle: (35 + turn * i) % 180,
      pressure: if i % 2 == 0 { lightest } else { 200 },
    }),
  }

  expect swept_edges(nib, stations(stroke)).size == 1
  expect_true_sweep(stroke)
}
