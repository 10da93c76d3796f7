import ./starters

test "an updated tracing is the same as a fresh one" {
  var sample = copy starters.samples()[2]
  before = Tracing(sample)
  _ = sample.strokes.remove(0)
  sample.strokes[1].knots[0].x += 9
  expect before.updated(sample.drawing()) == Tracing(sample)
  sample.fit.tolerance = 200
  expect before.updated(sample.drawing()) == Tracing(sample)
}
