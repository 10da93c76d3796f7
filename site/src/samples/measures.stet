// What the workers find out about samples, for the shelf's cards and for the set. Tracing is slow,
// so each drawing is measured once and kept.
import ../ink/hairlines { LetterSize }
import ../outline/svg
import ./pictures { Picture }
import ./sample { Drawing, Sample }
import ./tracing { Tracing }

// All that a sample's figures depend on. The set gives an x-height to count hairlines at. A card
// shows no hairlines, so it gives none, which saves looking for them.
pub data Request { drawing: Drawing, size: LetterSize? }

pub fn Request.new(sample: Sample, size: LetterSize?) -> Request {
  claim result.drawing == sample.drawing() and result.size == size

  Request { drawing: sample.drawing(), size }
}

pub data Figures { picture: Picture, hairline_count: Int }

pub fn Figures.new(request: Request) -> Figures {
  claim if Tracing.of(request.drawing) returns tracing {
    result.picture == Picture(tracing)
      and every ink in tracing.inks { result.picture.paths.has(svg.path_data(ink.outline)) }
  }

  tracing = Tracing.of(request.drawing)
  Figures {
    picture: Picture(tracing),
    hairline_count: if request.size is some(size) {
      hairlines.find(tracing.inks, size).size
    } else {
      0
    },
  }
}

// A request with its figures, as they come from a worker.
pub type Measured { request: Request, figures: Figures }
  claim @figures == Figures(@request)

pub fn Measured.new(take request: Request) -> Measured {
  figures = Figures(request)
  Measured { request, figures }
}

pub type Measures { known: Map<Request, Figures> }
  // No figures can be another sample's, or out of date, or for another x-height.
  claim every request, figures in @known { figures == Figures(request) }

pub fn Measures.new() -> Measures { Measures { known: Map() } }

pub fn Measures.has(self, sample: Sample, size: LetterSize?) -> Bool {
  @known.has(Request(sample, size))
}

pub fn Measures.figures_of(self, sample: Sample, size: LetterSize?) -> Figures? {
  claim if result is some(figures) { figures == Figures(Request(sample, size)) }

  @known.get(Request(sample, size))
}

// What the set has yet to measure, once each. It leaves out blank samples.
pub fn Measures.missing(self, samples: [Sample], size: LetterSize) -> List<Request> {
  var requests = Set<Request>()
  for sample in samples {
    if not sample.strokes.is_empty() and not @has(sample, size) {
      requests.add(Request(sample, size))
    }
  }

  requests.into_list()
}

pub fn Measures.add(edit self, measured: Measured) { @known[measured.request] = measured.figures }

pub fn Measures.keep_only(edit self, samples: [Sample], size: LetterSize?) {
  wanted = Set.of(samples.map(sample => Request(sample, size)))
  @known.retain((request, _) => wanted.has(request))
}
