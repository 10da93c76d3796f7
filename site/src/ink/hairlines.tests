import ../pen/stroke { Stroke }
import ./ink { Fit }
import ./model { through }

fn found_in(strokes: [Stroke], size: LetterSize) -> List<Hairline> {
  find(strokes.map(stroke => Frozen.of(Ink(stroke, Fit {}))), size)
}

// The nib slides along its own edge, and so leaves a line that's as wide as the nib is thick.
fn level(thickness: Int) -> Stroke {
  through([(100, 100), (400, 100)], Nib { width: 40, thickness }, angle: 0)
}

test "a line is a hairline until it's half a pixel wide" {
  // At a letter size of 14, the screen shows a tenth of the sheet's size.
  [hairline] = found_in([level(4)], 14) else panic("there should be one")
  expect hairline.thinnest.is_near(0.4, 0.001)
  expect hairline.places.first() == Vector { x: 100.0, y: 100.0 }
  expect hairline.places.last() == Vector { x: 400.0, y: 100.0 }
  expect found_in([level(5)], 14).is_empty() and found_in([level(4)], 18).is_empty()
  expect found_in([level(5)], 13).size == 1
}

test "the same nib leaves no hairline when it moves across its edge" {
  nib = Nib { shape: each(:flat, :oval), width: 40, thickness: 1 }
  expect found_in([through([(100, 100), (100, 400)], nib, angle: 0)], 14).is_empty()
}

test "an arch is thin only at its top" {
  arch = through([(100, 300), (200, 200), (300, 300)], Nib { width: 40, thickness: 2 }, angle: 0)
  [hairline] = found_in([arch], 14) else panic("there should be one")
  expect hairline.places.all(place => place.distance_to(Vector { x: 200.0, y: 200.0 }) < 30.0)
}

test "a hairline stops where it runs through another stroke" {
  post = through([(250, 50), (250, 150)], Nib { width: 40, thickness: 10 }, angle: 0)
  found = found_in([post, level(2)], 14)
  expect found.map(hairline => hairline.stroke) == [1, 1]
  expect found[0].places.all(place => place.x <= 230.0)
    and found[1].places.all(place => place.x >= 270.0)
}

test "a single thin touch is a hairline too" {
  expect found_in([through([(100, 100)], Nib { width: 40, thickness: 2 })], 14).size == 1
}
