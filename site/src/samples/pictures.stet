// What the shelf's cards show. Tracing is slow, so each sample's picture is made once and kept.
import ../geometry/bounds as boxes { Bounds }
import ../outline/outline { bounds, is_inside, outline_points }
import ../outline/svg
import ./sample { Sample }
import ./tracing { Tracing }

pub type Picture {
  pub readonly box: Bounds,
  pub readonly paths: List<Text>,
  pub readonly point_count: Int,
}
  claim @point_count == @paths.sum(path => svg.points_in(path))

pub fn Picture.new(tracing: Tracing) -> Picture {
  // The count on a card is the count in the file that's written from the same ink, whatever its
  // label.
  claim if tracing.outlines() returns outlines {
    every label: Text {
      if svg.file(outlines, label) returns file { result.point_count == svg.points_in(file) }
    }
  }

  claim result.paths.size == tracing.inks.size
  claim every at, ink in tracing.inks {
    result.paths[at] == svg.path_data(ink.outline) and is_inside(ink.outline, result.box)
  }

  outlines = tracing.outlines()
  point_count = outlines.sum(outline => outline.point_count())
  Picture { box: bounds(outlines), paths: outlines.map(svg.path_data), point_count }
}

// A picture, with the sample that it was made from.
pub type Portrait { sample: Sample, picture: Picture }
  claim @picture == Picture(Tracing(@sample))

pub fn Portrait.new(take sample: Sample) -> Portrait {
  picture = Picture(Tracing(sample))
  Portrait { sample, picture }
}

// A picture is found by all that its sample holds, and not by a name or a place on the shelf.
pub type Gallery { pictures: Map<Sample, Picture> }
  // So none can be another sample's, or out of date.
  claim every sample, picture in @pictures { picture == Picture(Tracing(sample)) }

pub fn Gallery.new() -> Gallery { Gallery { pictures: Map() } }

pub fn Gallery.picture_of(self, sample: Sample) -> Picture? {
  claim if result is some(picture) { picture == Picture(Tracing(sample)) }

  @pictures.get(sample)
}

// Adds a picture, and drops those whose samples are no longer on the shelf.
pub fn Gallery.add(edit self, portrait: Portrait, shelf: [Sample]) {
  wanted = Set.of(shelf)
  @pictures[portrait.sample] = portrait.picture
  @pictures.retain((sample, _) => wanted.has(sample))
}

// The places of the samples that have no picture yet.
pub fn Gallery.missing(self, shelf: [Sample]) -> List<Int> {
  var places = List<Int>()
  for at, sample in shelf {
    if not @pictures.has(sample) { places.push(at) }
  }

  places
}
