// The ink of a sample's strokes. The page takes its drawings, its figures and its file from here.
import ../ink/ink { Ink }
import ../outline/outline { Outline }
import ./sample { Sample }

pub type Tracing { pub readonly inks: List<Frozen<Ink>> }

pub fn Tracing.new(sample: Sample) -> Tracing {
  claim result.is_of(sample)

  Tracing { inks: [] }.updated(sample)
}

// No ink is left over from an earlier stroke or tolerance.
pub spec fn Tracing.is_of(self, sample: Sample) -> Bool {
  @inks.size == sample.strokes.size
    and every i, ink in @inks { ink.stroke == sample.strokes[i] and ink.fit == sample.fit }
}

// Tracing is slow, so the ink of each stroke that hasn't changed is used again.
pub fn Tracing.updated(self, sample: Sample) -> Tracing {
  claim result.is_of(sample)

  var inks = List<Frozen<Ink>>()
  for stroke in sample.strokes {
    known = @inks.first_where(ink => ink.stroke == stroke and ink.fit == sample.fit)
    inks.push(if known is some(ink) { ink } else { Frozen.of(Ink(stroke, sample.fit)) })
  }

  Tracing { inks }
}

pub fn Tracing.outlines(self) -> List<Outline> {
  claim result.size == @inks.size and every i, ink in @inks { result[i] == ink.outline }

  @inks.map(ink => ink.outline)
}
