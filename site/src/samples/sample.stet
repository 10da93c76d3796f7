// A pen sample is a few strokes that are exported together.
import json { Json }
import ../geometry/grid { Steps }
import ../ink/hairlines { LetterSize }
import ../ink/ink { Fit, Ink }
import ../outline/outline { Outline, is_within }
import ../outline/svg
import ../pen/stroke { Stroke, Thickness }

pub data Sample {
  name: Text,
  strokes: List<Stroke> = [],
  fit: Fit = Fit {},
  letter_size: LetterSize = 10,
}

pub Sample is Json

pub data Selection { stroke: Size, knot: Size? = none }

pub fn Sample.title(self) -> Text {
  if @name.is_blank() { "untitled" } else { @name.trim() }
}

// The title, without the characters that a file system would refuse.
pub fn Sample.file_name(self) -> Text {
  var name = ""
  for letter in @title().chars {
    is_reserved = letter is ' ' | '/' | '\\' | ':' | '*' | '?' | '"' | '<' | '>' | '|' | '.'
    name.push_char(if is_reserved { '-' } else { letter })
  }

  "{name}.svg"
}

// The ink of a sample's strokes. The page takes its drawings, its figures and its file from here.
pub type Tracing { pub readonly inks: List<Frozen<Ink>> }

pub fn Tracing.new(sample: Sample) -> Tracing { Tracing { inks: [] }.updated(sample) }

// Tracing is slow, so the ink of each stroke that hasn't changed is used again.
pub fn Tracing.updated(self, sample: Sample) -> Tracing {
  // No ink is ever left over from an earlier stroke or tolerance.
  claim result.inks.size == sample.strokes.size
  claim every i, ink in result.inks { ink.stroke == sample.strokes[i] and ink.fit == sample.fit }

  var inks = List<Frozen<Ink>>()
  for stroke in sample.strokes {
    known = @inks.first_where(ink => ink.stroke == stroke and ink.fit == sample.fit)
    inks.push(if known is some(ink) { ink } else { Frozen.of(Ink(stroke, sample.fit)) })
  }

  Tracing { inks }
}

pub fn Tracing.outlines(self) -> List<Outline> { @inks.map(ink => ink.outline) }

// Thickens the nib of each stroke that has a hairline, a pixel at a time, until none has.
pub fn thickened(take sample: Sample) -> Sample {
  var tracing = Tracing(sample)
  loop {
    thin = hairlines.find(tracing.inks, sample.letter_size)
    var has_changed = false
    for at in Set.of(thin.map(hairline => hairline.stroke)) {
      sample.strokes[at].nib.thickness =
        Thickness.of(sample.strokes[at].nib.thickness + 1) else continue
      has_changed = true
    }

    if not has_changed { return sample }
    tracing = tracing.updated(sample)
  }
}

// A file, and the figures that are shown beside it.
pub type Export {
  pub readonly file: Text,
  pub readonly point_count: Int,
  pub readonly edge_point_count: Int,
  pub readonly deviation: Steps,
}
  // The count that's shown is the count in the file.
  claim @point_count == svg.points_in(@file)

pub fn Export.new(outlines: [Outline]) -> Export {
  // The deviation that's shown is the worst of any piece.
  claim every outline in outlines { is_within(outline, result.deviation) }

  var point_count = 0, deviation: Steps = 0
  for outline in outlines {
    point_count += outline.point_count()
    deviation = max(deviation, outline.deviation())
  }

  Export {
    file: svg.file(outlines),
    point_count,
    edge_point_count: outlines.sum(outline => outline.edge_point_count()),
    deviation,
  }
}
