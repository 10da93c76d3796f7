// A sample's ink, as the shelf's cards and the set show it.
import ../geometry/bounds as boxes { Bounds }
import ../outline/outline { bounds, is_inside, outline_points }
import ../outline/svg
import ./tracing { Tracing }

pub type Picture {
  pub readonly box: Bounds,
  pub readonly paths: List<Text>,
  pub readonly point_count: Int,
}
  claim @point_count == @paths.sum(path => svg.points_in(path))

pub fn Picture.new(tracing: Tracing) -> Picture {
  // The count on a card is the count in the file that's written from the same ink, whatever its
  // label.
  claim if tracing.outlines() returns outlines {
    every label: Text {
      if svg.file(outlines, label) returns file { result.point_count == svg.points_in(file) }
    }
  }

  claim result.paths.size == tracing.inks.size
  claim every at, ink in tracing.inks {
    result.paths[at] == svg.path_data(ink.outline) and is_inside(ink.outline, result.box)
  }

  outlines = tracing.outlines()
  point_count = outlines.sum(outline => outline.point_count())
  Picture { box: bounds(outlines), paths: outlines.map(svg.path_data), point_count }
}
