// The samples that a first visit begins with.
import ../pen/stroke { Knot, Nib, Stroke }
import ./sample { Sample }

pub fn samples() -> List<Sample> { [ampersand(), hello(), ink(), flourish()] }

// Each row is a knot's x, y, angle and pressure.
fn written(nib: Nib, rows: [(Int, Int, Int, Int)], corners: [Int] = []) -> Stroke {
  var knots = rows.map(((x, y, angle, pressure)) => Knot { x, y, angle, pressure })
  for at in corners { knots[at].is_corner = true }
  Stroke { nib, knots }
}

fn ampersand() -> Sample {
  rows = [
    (860, 505, 30, 35), (765, 560, 30, 85), (625, 440, 35, 115), (510, 205, 35, 105),
    (585, 105, 35, 70), (642, 185, 35, 85), (525, 310, 35, 70), (390, 465, 35, 110),
    (520, 570, 30, 95), (715, 430, 35, 70), (735, 300, 35, 75), (668, 310, 25, 45),
    (755, 352, 20, 55), (890, 280, 20, 25),
  ]
  Sample { name: "ampersand", strokes: [written(Nib { width: 50, thickness: 4 }, rows)] }
}

fn hello() -> Sample {
  stem = [
    (110, 425, 35, 40), (255, 315, 35, 70), (330, 175, 35, 85), (302, 138, 35, 90),
    (255, 215, 35, 105), (208, 462, 35, 105),
  ]
  middle = [
    (217, 420, 35, 50), (262, 352, 35, 60), (312, 326, 35, 90), (332, 365, 35, 105),
    (322, 430, 35, 105), (362, 460, 35, 85), (478, 385, 35, 70), (487, 322, 35, 90),
    (430, 385, 35, 105), (490, 460, 35, 90), (630, 335, 35, 65), (692, 175, 35, 85),
    (662, 138, 35, 90), (613, 220, 35, 105), (582, 400, 35, 110), (634, 460, 35, 90),
    (770, 335, 35, 65), (832, 175, 35, 85), (802, 138, 35, 90), (753, 220, 35, 105),
    (722, 400, 35, 110), (774, 460, 35, 90), (862, 392, 35, 50),
  ]
  bowl = [
    (935, 322, 35, 50), (890, 345, 35, 80), (864, 410, 35, 105), (905, 460, 35, 95),
    (976, 385, 35, 100), (955, 322, 35, 80), (932, 345, 35, 55), (995, 378, 35, 70),
    (1095, 315, 35, 30),
  ]
  nib = Nib { width: 28, thickness: 4 }
  Sample { name: "hello", strokes: [written(nib, stem), written(nib, middle), written(nib, bowl)] }
}

// An italic hand keeps one angle and one pressure, and gets all of its contrast from the nib.
fn italic(places: [(Int, Int)], corners: [Int] = []) -> Stroke {
  written(
    Nib { width: 38, thickness: 6 },
    places.map(((x, y)) => (x, y, 40, 100)),
    corners: corners,
  )
}

fn ink() -> Sample {
  Sample {
    name: "ink",
    strokes: [
      italic(
        [(300, 362), (348, 322), (339, 375), (331, 432), (343, 460), (370, 446), (402, 418)],
        corners: [1],
      ),
      italic([(354, 238), (372, 259)]),
      italic([(432, 362), (480, 322), (459, 462)], corners: [1]),
      italic([
        (468, 410), (520, 348), (572, 322), (586, 356), (575, 432), (587, 460), (614, 446),
        (646, 418),
      ]),
      italic([(835, 165), (785, 148), (742, 225), (706, 462)]),
      italic(
        [(716, 400), (762, 345), (815, 322), (820, 368), (752, 398), (825, 495), (940, 520)],
        corners: [4],
      ),
    ],
  }
}

fn flourish() -> Sample {
  nib = Nib { shape: :oval, width: 30, thickness: 4 }
  Sample {
    name: "flourish",
    strokes: [
      written(nib, [
        (235, 330, 60, 20), (150, 320, 60, 70), (260, 215, 60, 60), (620, 290, 65, 150),
        (950, 300, 60, 60), (960, 205, 50, 70), (640, 330, 40, 30), (400, 440, 60, 70),
        (390, 365, 60, 60), (620, 415, 65, 125), (800, 440, 60, 50), (790, 390, 50, 50),
        (610, 490, 40, 25), (530, 515, 60, 50), (545, 480, 60, 50), (690, 560, 65, 70),
        (760, 560, 60, 15),
      ]),
    ],
  }
}
