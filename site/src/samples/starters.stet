// The samples that a first visit begins with.
import ../pen/stroke { Knot, Nib, Stroke }
import ./sample { Sample }

pub fn samples() -> List<Sample> { [hello(), ampersand(), ink(), flourish()] }

// Each row is a knot's x, y, angle and pressure.
fn written(nib: Nib, rows: [(Int, Int, Int, Int)], corners: [Int] = []) -> Stroke {
  var knots = rows.map(((x, y, angle, pressure)) => Knot { x, y, angle, pressure })
  for at in corners { knots[at].is_corner = true }
  Stroke { nib, knots }
}

fn hello() -> Sample {
  nib = Nib { width: 28, thickness: 4 }
  Sample {
    name: "hello",
    strokes: [
      written(nib, [
        (120, 425, 35, 40), (255, 320, 35, 70), (322, 175, 35, 85), (292, 140, 35, 90),
        (250, 210, 35, 105), (208, 462, 35, 105),
      ]),
      written(nib, [
        (216, 420, 35, 50), (305, 328, 35, 90), (332, 365, 35, 105), (324, 430, 35, 105),
        (365, 458, 35, 85), (478, 385, 35, 70), (487, 325, 35, 90), (430, 385, 35, 105),
        (490, 460, 35, 90), (625, 335, 35, 65), (680, 175, 35, 85), (652, 140, 35, 90),
        (610, 215, 35, 105), (588, 400, 35, 110), (640, 460, 35, 90), (765, 335, 35, 65),
        (820, 175, 35, 85), (792, 140, 35, 90), (750, 215, 35, 105), (728, 400, 35, 110),
        (778, 460, 35, 90), (858, 392, 35, 50),
      ]),
      written(nib, [
        (925, 324, 35, 60), (862, 400, 35, 105), (902, 460, 35, 95), (970, 385, 35, 100),
        (940, 324, 35, 85), (922, 350, 35, 60), (985, 378, 35, 70), (1090, 315, 35, 30),
      ]),
    ],
  }
}

fn ampersand() -> Sample {
  nib = Nib { width: 46, thickness: 6 }
  Sample {
    name: "ampersand",
    strokes: [
      written(nib, [
        (850, 500, 30, 35), (770, 535, 30, 80), (640, 430, 35, 115), (535, 215, 35, 105),
        (605, 125, 35, 70), (655, 200, 35, 85), (545, 315, 35, 70), (425, 450, 35, 110),
        (540, 545, 30, 95), (720, 415, 35, 70), (745, 315, 35, 80), (690, 320, 25, 45),
        (760, 355, 20, 50), (870, 295, 20, 25),
      ]),
    ],
  }
}

fn ink() -> Sample {
  nib = Nib { width: 40, thickness: 5 }
  Sample {
    name: "ink",
    strokes: [
      written(
        nib,
        [
          (335, 355, 40, 100), (380, 322, 40, 100), (366, 430, 40, 100), (380, 460, 40, 100),
          (432, 420, 40, 100),
        ],
        corners: [1],
      ),
      written(nib, [(384, 238, 40, 100), (400, 256, 40, 100)]),
      written(nib, [(455, 355, 40, 100), (500, 322, 40, 100), (482, 462, 40, 100)], corners: [1]),
      written(nib, [
        (490, 420, 40, 60), (580, 324, 40, 100), (600, 350, 40, 100), (590, 430, 40, 100),
        (604, 460, 40, 100), (656, 420, 40, 100),
      ]),
      written(nib, [
        (830, 160, 40, 70), (775, 150, 40, 100), (738, 225, 40, 100), (706, 462, 40, 100),
      ]),
      written(
        nib,
        [
          (716, 400, 40, 60), (800, 324, 40, 90), (815, 360, 40, 90), (750, 395, 40, 70),
          (815, 490, 40, 110), (930, 520, 40, 60),
        ],
        corners: [3],
      ),
    ],
  }
}

fn flourish() -> Sample {
  nib = Nib { shape: :oval, width: 30, thickness: 4 }
  Sample {
    name: "flourish",
    strokes: [
      written(nib, [
        (235, 330, 60, 20), (150, 320, 60, 70), (260, 215, 60, 60), (620, 290, 65, 150),
        (950, 300, 60, 60), (960, 205, 50, 70), (640, 330, 40, 30), (400, 440, 60, 70),
        (390, 365, 60, 60), (620, 415, 65, 125), (800, 440, 60, 50), (790, 390, 50, 50),
        (610, 490, 40, 25), (530, 515, 60, 50), (545, 480, 60, 50), (690, 560, 65, 70),
        (760, 560, 60, 15),
      ]),
    ],
  }
}
