// The ink of a sample's strokes. The page takes its drawings, its figures and its file from here.
import ../ink/ink { Ink }
import ../outline/outline { Outline }
import ./sample { Drawing, Sample }

pub type Tracing { pub readonly inks: List<Frozen<Ink>> }

pub fn Tracing.new(sample: Sample) -> Tracing {
  claim result.is_of(sample.drawing())

  Tracing.of(sample.drawing())
}

pub fn Tracing.of(drawing: Drawing) -> Tracing {
  claim result.is_of(drawing)

  Tracing { inks: [] }.updated(drawing)
}

// No ink is left over from an earlier stroke or tolerance.
pub spec fn Tracing.is_of(self, drawing: Drawing) -> Bool {
  @inks.size == drawing.strokes.size
    and every i, ink in @inks { ink.stroke == drawing.strokes[i] and ink.fit == drawing.fit }
}

// Tracing is slow, so the ink of each stroke that hasn't changed is used again.
pub fn Tracing.updated(self, drawing: Drawing) -> Tracing {
  claim result.is_of(drawing)

  var inks = List<Frozen<Ink>>()
  for stroke in drawing.strokes {
    known = @inks.first_where(ink => ink.stroke == stroke and ink.fit == drawing.fit)
    inks.push(if known is some(ink) { ink } else { Frozen.of(Ink(stroke, drawing.fit)) })
  }

  Tracing { inks }
}

pub fn Tracing.outlines(self) -> List<Outline> {
  claim result.size == @inks.size and every i, ink in @inks { result[i] == ink.outline }

  @inks.map(ink => ink.outline)
}
