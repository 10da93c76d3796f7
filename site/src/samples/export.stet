// A sample's own file, and the figures that are shown beside it.
import ../geometry/grid { Steps }
import ../outline/labels { title_element }
import ../outline/outline { Outline, is_within, outline_points, reaches }
import ../outline/svg
import ./sample { Sample }
import ./tracing { Tracing }

pub type Export {
  pub readonly file: Text,
  pub readonly point_count: Int,
  pub readonly edge_point_count: Int,
  pub readonly deviation: Steps,
}
  // The count that's shown is the count in the file.
  claim @point_count == svg.points_in(@file)

pub fn Export.new(outlines: [Outline], label: Str) -> Export {
  // The deviation that's shown is the worst of any piece.
  claim every outline in outlines { is_within(outline, result.deviation) }
  claim result.deviation == 0 or any outline in outlines { reaches(outline, result.deviation) }
  claim svg.shows(result.file, outlines) and result.point_count == outlines.sum(outline_points)
  claim result.file.contains(title_element(label))

  var point_count = 0, deviation: Steps = 0
  for outline in outlines {
    point_count += outline.point_count()
    deviation = max(deviation, outline.deviation())
  }

  Export {
    file: svg.file(outlines, label),
    point_count,
    edge_point_count: outlines.sum(outline => outline.edge_point_count()),
    deviation,
  }
}

// What the rules come to for a sample: its file has its label, and each of its strokes, within its
// tolerance.
pub proof fn export_is_of_its_sample(sample: Sample, tracing: Tracing) {
  require tracing.is_of(sample.drawing())
  claim if tracing.outlines() returns outlines {
    if Export(outlines, sample.label) returns export {
      svg.shows(export.file, tracing.inks.map(ink => ink.outline))
        and export.file.contains(title_element(sample.label))
        and export.deviation <= sample.fit.tolerance
    }
  }
}
