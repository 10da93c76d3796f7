import crc
import ../geometry/vector { Vector }
import ../ink/ink { Fit }
import ../ink/model { Tangle }
import ../outline/reader { numbers_in, paths_in, read_path }
import ../pen/editing { shifted }
import ./starters

test "each starter's count is the number of points that a reader finds in its file" {
  sample = starters.samples()[each(0..4)]
  export = Export(Tracing(sample).outlines(), sample.label)
  paths = paths_in(export.file)
  expect paths.size == sample.strokes.size
  expect paths.sum(path => read_path(path).sum(it => it.point_count)) == export.point_count
  expect 0 < export.deviation <= sample.fit.tolerance
}

test "with no label, each starter's file has the checksum that it had before there were labels" {
  label = each("", "   ")
  expect starters.samples().map(it => crc.crc32(0, Export(Tracing(it).outlines(), label).file))
    == [2332937128, 2552128546, 366014581, 581778944]
}

// A tangle, and how far it's moved. That can take its ink over the sheet's edge.
data Placed { tangle: Tangle, x: i16, y: i16 }
type Few = List<Placed> where 1 <= it.size <= 3

fn expect_cropped_to_ink(sample: Sample) {
  file = Export(Tracing(sample).outlines(), sample.label).file
  places = paths_in(file).flat_map(path => read_path(path).flat_map(it => it.trace(steps: 256)))
  [left, top, width, height] =
    numbers_in(file, "viewBox").map(steps => steps / 100.0) else panic("a box has four numbers")
  expect numbers_in(file, "width") == [width] and numbers_in(file, "height") == [height]

  // Each side spares a tenth of a pixel, give or take a curve's slack.
  for gaps in [
    places.map(place => place.x - left),
    places.map(place => place.y - top),
    places.map(place => left + width - place.x),
    places.map(place => top + height - place.y),
  ] {
    expect gaps.min()?.is_near(0.1, 0.031) == true
  }
}

test "a file's box holds the ink of all its strokes, and little else" (few: Few, fit: Fit) {
  set_time_limit(120s)
  strokes = few.map(it => shifted(it.tangle.stroke(), Vector { x: F64(it.x), y: F64(it.y) }))
  expect_cropped_to_ink(Sample { name: "", strokes, fit })
}

test "each starter's file is cropped to its ink" {
  expect_cropped_to_ink(starters.samples()[each(0..4)])
}

test "a sample with no strokes has no points" {
  expect Export(Tracing(Sample { name: "" }).outlines(), "1,2").point_count == 0
}
