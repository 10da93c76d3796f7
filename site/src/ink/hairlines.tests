import random
import ../fit/search { Style }
import ../outline/reader { paths_in, read_path, run_of_ink }
import ../outline/svg
import ../pen/editing { placed }
import ../pen/spine { Station }
import ../pen/stroke { Angle, Knot, Nib, Stroke, Thickness, nib_axis }
import ../samples/starters
import ./ink { Fit }
import ./model { Tangle, through }

fn found_in(strokes: [Stroke], size: LetterSize) -> List<Hairline> {
  find(strokes.map(stroke => Frozen.of(Ink(stroke, Fit {}))), size)
}

// The nib slides along its own edge, and so leaves a line that's as wide as the nib is thick.
fn level(thickness: Int) -> Stroke {
  through([(100, 100), (400, 100)], Nib { width: 40, thickness }, angle: 0)
}

test "a line is a hairline until it's half a pixel wide" {
  // At a letter size of 14, the screen shows a tenth of the sheet's size.
  [hairline] = found_in([level(4)], 14) else panic("there should be one")
  expect hairline.thinnest.is_near(0.4, 0.001)
  expect hairline.places.first() == Vector { x: 100.0, y: 100.0 }
  expect hairline.places.last() == Vector { x: 400.0, y: 100.0 }
  expect found_in([level(5)], 14).is_empty() and found_in([level(4)], 18).is_empty()
  expect found_in([level(5)], 13).size == 1
}

test "the same nib leaves no hairline when it moves across its edge" {
  nib = Nib { shape: each(:flat, :oval), width: 40, thickness: 1 }
  expect found_in([through([(100, 100), (100, 400)], nib, angle: 0)], 14).is_empty()
}

test "an arch is thin only at its top" {
  arch = through([(100, 300), (200, 200), (300, 300)], Nib { width: 40, thickness: 2 }, angle: 0)
  [hairline] = found_in([arch], 14) else panic("there should be one")
  expect hairline.places.all(place => place.distance_to(Vector { x: 200.0, y: 200.0 }) < 30.0)
}

test "a hairline stops where it runs through another stroke" {
  post = through([(250, 50), (250, 150)], Nib { width: 40, thickness: 10 }, angle: 0)
  found = found_in([post, level(2)], 14)
  expect found.map(hairline => hairline.stroke) == [1, 1]
  expect found[0].places.all(place => place.x <= 230.0)
    and found[1].places.all(place => place.x >= 270.0)
}

test "a single thin touch is a hairline too" {
  expect found_in([through([(100, 100)], Nib { width: 40, thickness: 2 })], 14).size == 1
}

test "a dab is a hairline if it's thin, whichever way the nib slipped" {
  // The nib is 2 pixels thick and slips by 2, so its mark is 4 at most. A hairline is under 5.
  end = each((102, 100), (102, 102), (100, 102))
  dab = through([(100, 100), end], Nib { width: 40, thickness: 2 }, angle: 0)
  [hairline] = found_in([dab], 14) else panic("there should be one")
  expect hairline.thinnest.is_near(F64(end.1 - 98) / 10.0, 0.001)
}

test "a round nib leaves a hairline where a square one doesn't" {
  // At 45°, the round one's line is 6 pixels wide, and the square one's 8.5. A hairline is under 7.
  nib = Nib { shape: each(:oval, :flat), width: 6, thickness: 6 }
  line = through([(100, 100), (400, 100)], nib, angle: 45)
  expect found_in([line], 10).size == if nib.shape == :oval { 1 } else { 0 }
}

// An L, whose foot is a slide along the nib's own edge. The stem reaches to x = 340, so the spine
// never leaves it, and the foot sticks out by the length of the slide.
fn with_foot(slide: Int) -> Stroke {
  places = [(300, 200), (300, 400), (300 + slide, 400)]
  var stroke = through(places, Nib { width: 80, thickness: 2 }, angle: 0)
  stroke.knots[1].is_corner = true
  stroke
}

test "a thin serif is a hairline, though the spine stays in thick ink" {
  [hairline] = found_in([with_foot(38)], 14) else panic("there should be one")
  expect hairline.thinnest.is_near(0.2, 0.001)
  expect hairline.places.all(place => 340.0 <= place.x <= 378.0 and place.y.is_near(400.0, 1.0))
  expect hairline.places[0].distance_to(hairline.places[hairline.places.size - 1]) >= 30.0
}

test "a serif's mark is on its ink, though a loose outline has moved that" {
  var stroke = through(
    [(300, 300), (286, 389), (263, 385)],
    Nib { shape: :oval, width: 38, thickness: 5 },
    angle: -9,
  )
  stroke.knots[1].is_corner = true
  stroke.knots.insert(0, stroke.knots[0])
  expect_marks_match_file([stroke], Fit { tolerance: 355, style: :smooth }, 23)
}

// The least and the most that the ink's width could be at a station, across the spine or across the
// nib's edge. It's read a little to each side too, since a curve is only measured to 0.03 pixels.
fn width_range(shapes: [List<List<Vector>>], station: Station) -> (F64, F64) {
  var low = F64.infinity(), high = F64.infinity()
  for along in [station.heading, station.axis()].filter(it => it != Vector {}) {
    runs = [-0.05, 0.0, 0.05].map(
      by => run_of_ink(shapes, station.center + along * by, along.perpendicular())
    )
    low = min(low, runs.min() else 0.0)
    high = min(high, runs.max() else 0.0)
  }

  (low - 0.1, high + 0.1)
}

// The nib's edge at a station, from one tip to the other.
fn tips(ink: Ink, station: Station) -> (Vector, Vector) {
  arm = station.axis() * (ink.stroke.nib.width_at(station.pressure) / 2.0)
  (station.center - arm, station.center + arm)
}

// Whether the ink is under half a screen pixel wide for a pixel and a half, from a tip inward.
fn is_thin_from(tip: Vector, other: Vector, shapes: [List<List<Vector>>], scale: F64) -> Bool {
  inward = (other - tip).unit()
  for step in reverse 1..=(3.0 / scale).ceil().to_int_clamped(low: 1) {
    place = tip + inward * (F64(step) / 2.0)
    width = run_of_ink(shapes, place, inward.perpendicular())
    if width == 0.0 or (width + 0.1) * scale >= 0.5 { return false }
  }

  tip.distance_to(other) * scale >= 1.5
}

// A mark that's off the spine lies along the nib's edge, on ink that's thin for a screen pixel.
fn expect_serif_matches_file(serif: Hairline, ink: Ink, shapes: [List<List<Vector>>], scale: F64) {
  (first, last) = (serif.places[0], serif.places[serif.places.size - 1])
  expect first.distance_to(last) * scale >= 0.999
  expect ink.stations.any(station => {
    (a, b) = tips(ink, station)
    if serif.places.any(it => it.distance_to_line(a, b) * scale > 0.501) {
      false
    } else {
      // As on the spine, another stroke may touch its side and not count.
      probes = serif.places.map(center => Station { ..station, center, heading: Vector {} })
      lows = probes.map(it => width_range(shapes[serif.stroke..=serif.stroke], it).0 * scale)
      lows.all(low => low < 0.5)
        and lows.any(low => low <= serif.thinnest)
        and probes.all(it => serif.thinnest <= width_range(shapes, it).1 * scale)
    }
  })
}

// Compares the marks with the ink in the exported file, at every station of every stroke.
fn expect_marks_match_file(strokes: [Stroke], fit: Fit, size: LetterSize) {
  inks = strokes.map(stroke => Frozen.of(Ink(stroke, fit)))
  file = svg.file(inks.map(ink => ink.outline), "")
  shapes = paths_in(file).map(path => read_path(path).map(it => it.trace(steps: 192)))
  found = find(inks, size)

  // The sheet's letters are 140 pixels tall.
  scale = F64(size) / 140.0
  for at, ink in inks {
    marks = found.filter(hairline => hairline.stroke == at)
    for station in ink.stations {
      if width_range(shapes, station).1 * scale < 0.5 {
        expect marks.any(hairline => hairline.places.has(station.center))
      }

      // A mark is drawn 22 pixels wide, and thin ink's middle may be a little off the nib's edge.
      (a, b) = tips(ink, station)
      reach = 11.0 + 0.5 / scale
      if not marks.any(it => it.places.any(place => place.distance_to_line(a, b) <= reach)) {
        expect not is_thin_from(a, b, shapes, scale) and not is_thin_from(b, a, shapes, scale)
      }
    }

    for hairline in marks {
      if hairline.places.any(place => ink.stations.all(station => station.center != place)) {
        expect_serif_matches_file(hairline, ink, shapes, scale)
        continue
      }

      var low = F64.infinity(), high = F64.infinity()
      for place in hairline.places {
        // A spine can pass one place twice, and be thin only one of those times.
        passes = ink.stations.filter(station => station.center == place)
        narrowest = passes.map(it => width_range(shapes[at..=at], it).0).min()
          else panic("a mark is at a station")
        expect narrowest * scale < 0.5
        low = min(low, narrowest)
        high = min(high, passes.map(it => width_range(shapes, it).1).max() else 0.0)
      }

      expect low * scale <= hairline.thinnest <= min(high * scale, 0.5)
    }
  }
}

test "the marks are where a tangle's exported ink is under half a pixel wide" (
  tangle: Tangle,
  fit: Fit,
  size: LetterSize,
) {
  set_time_limit(120s)
  expect_marks_match_file([tangle.stroke()], fit, size)
}

test "the marks are where the ink of drawn strokes is under half a pixel wide" (seed: u16) {
  set_time_limit(120s)
  var rng = random.new(seed)

  // These are dabs, small letters or large ones, and their nibs are thin enough to leave hairlines.
  span = [6, 40, 300][rng.below(3)]
  strokes = List.filled_by(1 + rng.below(2), _ => {
    angle = rng.below(300) - 180
    knots = List.filled_by(1 + rng.below(4), _ => Knot {
      x: 300 + rng.below(span),
      y: 200 + rng.below(span),
      angle: angle + rng.below(30),
      pressure: 5 + rng.below(196),
      is_corner: rng.below(4) == 0,
    })

    nib = Nib {
      shape: if rng.below(2) == 0 { :flat } else { :oval },
      width: 4 + rng.below(50),
      thickness: 1 + rng.below(12),
    }

    Stroke { nib, knots }
  })

  fit = Fit { tolerance: 10 + rng.below(391), style: Style.all[rng.below(3)] }
  expect_marks_match_file(strokes, fit, 6 + rng.below(19))
}

test "the marks are where each starter's ink is under half a pixel wide" {
  set_time_limit(120s)
  expect_marks_match_file(
    starters.samples()[each(0..4)].strokes,
    Fit { tolerance: each(25, 400) },
    10,
  )
}

type Slide = Int where -60 <= it <= 60
type Thin = Thickness where it <= 12

test "the marks are where a stem's serifs are under half a pixel wide" (
  nib: Nib,
  thickness: Thin,
  slides: (Slide, Slide),
  angle: Angle,
  fit: Fit,
  size: LetterSize,
) {
  set_time_limit(120s)
  axis = nib_axis(F64(angle))
  (top, foot) =
    (Vector { x: 300.0, y: 300.0 }, Vector { x: 300.0, y: 300.0 } + axis.perpendicular() * 90.0)
  places = [top + axis * F64(slides.0), top, foot, foot + axis * F64(slides.1)]
  knots = places.map(place => placed(Knot { x: 0, y: 0, angle, is_corner: true }, place))
  expect_marks_match_file([Stroke { nib: Nib { ..nib, thickness }, knots }], fit, size)
}
