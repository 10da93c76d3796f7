// What the set needs to know of each sample. Tracing is slow, so that's measured once and kept.
import ../ink/hairlines { LetterSize }
import ../outline/svg
import ../samples/pictures { Picture }
import ../samples/sample { Sample }
import ../samples/tracing { Tracing }

// All that a sample's figures depend on. Its name, label, tick and own x-height are left out.
pub fn drawing_of(sample: Sample, size: LetterSize) -> Sample {
  Sample {
    name: "",
    label: "",
    strokes: sample.strokes,
    fit: sample.fit,
    letter_size: size,
    is_ticked: true,
  }
}

pub data Figures { picture: Picture, hairline_count: Int }

pub fn Figures.new(drawing: Sample) -> Figures {
  claim if Tracing(drawing) returns tracing {
    every ink in tracing.inks { result.picture.paths.has(svg.path_data(ink.outline)) }
  }

  tracing = Tracing(drawing)
  Figures {
    picture: Picture(tracing),
    hairline_count: hairlines.find(tracing.inks, drawing.letter_size).size,
  }
}

// A drawing's figures, as they come from a worker.
pub type Measured { drawing: Sample, figures: Figures }
  claim @figures == Figures(@drawing)

pub fn Measured.new(take drawing: Sample) -> Measured {
  figures = Figures(drawing)
  Measured { drawing, figures }
}

pub type Measures { known: Map<Sample, Figures> }
  // No figures can be another sample's, or out of date, or for another x-height.
  claim every drawing, figures in @known { figures == Figures(drawing) }

pub fn Measures.new() -> Measures { Measures { known: Map() } }

pub fn Measures.figures_of(self, sample: Sample, size: LetterSize) -> Figures? {
  claim if result is some(figures) { figures == Figures(drawing_of(sample, size)) }

  @known.get(drawing_of(sample, size))
}

// The drawings that have yet to be measured, once each. A blank sample has none.
pub fn Measures.missing(self, samples: [Sample], size: LetterSize) -> List<Sample> {
  var drawings = Set<Sample>()
  for sample in samples {
    drawing = drawing_of(sample, size)
    if not sample.strokes.is_empty() and not @known.has(drawing) { drawings.add(drawing) }
  }

  drawings.into_list()
}

pub fn Measures.add(edit self, measured: Measured) { @known[measured.drawing] = measured.figures }

pub fn Measures.keep_only(edit self, samples: [Sample], size: LetterSize) {
  wanted = Set.of(samples.map(sample => drawing_of(sample, size)))
  @known.retain((drawing, _) => wanted.has(drawing))
}
