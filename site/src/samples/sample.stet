// A pen sample is a few strokes that are exported together.
import json { Json }
import ../geometry/grid { Steps }
import ../ink/hairlines { LetterSize }
import ../ink/ink { Fit, Ink }
import ../outline/labels { title_element }
import ../outline/outline { Outline, is_within, outline_points, reaches }
import ../outline/svg
import ../pen/stroke { Stroke, Thickness }

pub data Sample {
  name: Text,
  strokes: List<Stroke> = [],
  fit: Fit = Fit {},
  letter_size: LetterSize = 10,
  is_ticked: Bool = true,  // Whether it goes in the set.
  label: Text = "",        // What a screen reader says for it, as she typed it.
}

pub Sample is Json

pub data Selection { stroke: Size, knot: Size? = none }

// The name that cards, rows, ids and file names go by.
pub fn Sample.shown_name(self) -> Text {
  if @name.is_blank() { "untitled" } else { @name.trim() }
}

// That name, without the characters that a file system would refuse.
pub fn Sample.file_name(self) -> Text {
  var name = ""
  for letter in @shown_name().chars {
    is_reserved = letter is ' ' | '/' | '\\' | ':' | '*' | '?' | '"' | '<' | '>' | '|' | '.'
    name.push_char(if is_reserved { '-' } else { letter })
  }

  "{name}.svg"
}

// The ink of a sample's strokes. The page takes its drawings, its figures and its file from here.
pub type Tracing { pub readonly inks: List<Frozen<Ink>> }

pub fn Tracing.new(sample: Sample) -> Tracing {
  claim result.is_of(sample)

  Tracing { inks: [] }.updated(sample)
}

// No ink is left over from an earlier stroke or tolerance.
pub spec fn Tracing.is_of(self, sample: Sample) -> Bool {
  @inks.size == sample.strokes.size
    and every i, ink in @inks { ink.stroke == sample.strokes[i] and ink.fit == sample.fit }
}

// Tracing is slow, so the ink of each stroke that hasn't changed is used again.
pub fn Tracing.updated(self, sample: Sample) -> Tracing {
  claim result.is_of(sample)

  var inks = List<Frozen<Ink>>()
  for stroke in sample.strokes {
    known = @inks.first_where(ink => ink.stroke == stroke and ink.fit == sample.fit)
    inks.push(if known is some(ink) { ink } else { Frozen.of(Ink(stroke, sample.fit)) })
  }

  Tracing { inks }
}

pub fn Tracing.outlines(self) -> List<Outline> {
  claim result.size == @inks.size and every i, ink in @inks { result[i] == ink.outline }

  @inks.map(ink => ink.outline)
}

// The two differ only in that some nibs may be thicker.
spec fn is_thickening(sample: Sample, earlier: Sample) -> Bool {
  sample.name == earlier.name
    and sample.label == earlier.label
    and sample.fit == earlier.fit
    and sample.letter_size == earlier.letter_size
    and sample.is_ticked == earlier.is_ticked
    and sample.strokes.size == earlier.strokes.size
    and every i, stroke in earlier.strokes {
      sample.strokes[i].knots == stroke.knots
        and sample.strokes[i].nib.shape == stroke.nib.shape
        and sample.strokes[i].nib.width == stroke.nib.width
        and sample.strokes[i].nib.thickness >= stroke.nib.thickness
    }
}

// Thickens the nib of each stroke that has a hairline, a pixel at a time, until none has.
pub fn thickened(take sample: Sample) -> Sample {
  claim is_thickening(result, old sample)

  var tracing = Tracing(sample)
  loop {
    thin = hairlines.find(tracing.inks, sample.letter_size)
    var has_changed = false
    for at in Set.of(thin.map(hairline => hairline.stroke)) {
      sample.strokes[at].nib.thickness =
        Thickness.of(sample.strokes[at].nib.thickness + 1) else continue
      has_changed = true
    }

    if not has_changed { return sample }
    tracing = tracing.updated(sample)
  }
}

// What Thicken would do at another x-height. The sample keeps its own.
pub fn thickened_at(sample: Sample, size: LetterSize) -> Sample {
  claim is_thickening(result, sample)

  Sample { ..thickened(Sample { ..sample, letter_size: size }), letter_size: sample.letter_size }
}

// A file, and the figures that are shown beside it.
pub type Export {
  pub readonly file: Text,
  pub readonly point_count: Int,
  pub readonly edge_point_count: Int,
  pub readonly deviation: Steps,
}
  // The count that's shown is the count in the file.
  claim @point_count == svg.points_in(@file)

pub fn Export.new(outlines: [Outline], label: Str) -> Export {
  // The deviation that's shown is the worst of any piece.
  claim every outline in outlines { is_within(outline, result.deviation) }
  claim result.deviation == 0 or any outline in outlines { reaches(outline, result.deviation) }
  claim svg.shows(result.file, outlines) and result.point_count == outlines.sum(outline_points)
  claim result.file.contains(title_element(label))

  var point_count = 0, deviation: Steps = 0
  for outline in outlines {
    point_count += outline.point_count()
    deviation = max(deviation, outline.deviation())
  }

  Export {
    file: svg.file(outlines, label),
    point_count,
    edge_point_count: outlines.sum(outline => outline.edge_point_count()),
    deviation,
  }
}

// What the rules come to for a sample: its file has its label, and each of its strokes, within its
// tolerance.
pub proof fn export_is_of_its_sample(sample: Sample, tracing: Tracing) {
  require tracing.is_of(sample)
  claim if tracing.outlines() returns outlines {
    if Export(outlines, sample.label) returns export {
      svg.shows(export.file, tracing.inks.map(ink => ink.outline))
        and export.file.contains(title_element(sample.label))
        and export.deviation <= sample.fit.tolerance
    }
  }
}
