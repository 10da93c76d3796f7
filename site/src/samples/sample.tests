import ../outline/reader { paths_in, read_path }
import ./starters

test "each starter's count is the number of points that a reader finds in its file" {
  sample = starters.samples()[each(0..4)]
  export = Export(Tracing(sample).outlines())
  paths = paths_in(export.file)
  expect paths.size == sample.strokes.size
  expect paths.sum(path => read_path(path).sum(it => it.point_count)) == export.point_count
  expect 0 < export.deviation <= sample.fit.tolerance
}

test "an updated tracing is the same as a fresh one" {
  var sample = copy starters.samples()[2]
  before = Tracing(sample)
  _ = sample.strokes.remove(0)
  sample.strokes[1].knots[0].x += 9
  expect before.updated(sample) == Tracing(sample)
  sample.fit.tolerance = 200
  expect before.updated(sample) == Tracing(sample)
}

test "a sample with no strokes has no points" {
  expect Export(Tracing(Sample { name: "" }).outlines()).point_count == 0
}

expect Sample { name: " größe 1/2 " }.file_name() == "größe-1-2.svg"
expect Sample { name: " " }.file_name() == "untitled.svg"
