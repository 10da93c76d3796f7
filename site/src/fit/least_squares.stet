// Finds the four numbers that come closest to meeting any number of linear equations.
pub type Equations { rows: [[F64; 5]; 4] = [[0.0; 5]; 4] }

pub fn Equations.new() -> Equations { Equations {} }

// Asks that the unknowns, each times its factor, add up to the target.
pub fn Equations.add(edit self, factors: [F64; 4], target: F64, weight: F64) {
  for i in 0..4 {
    scale = factors[i] * weight
    for j in 0..4 { @rows[i][j] += scale * factors[j] }
    @rows[i][4] += scale * target
  }
}

// An unknown that no equation settles comes out as zero.
pub fn Equations.solve(edit self) -> [F64; 4] {
  for i in 0..4 { @rows[i][i] += 1e-9 }
  for i in 0..4 {
    for other in 0..4 {
      if other == i { continue }
      scale = @rows[other][i] / @rows[i][i]
      for j in i..5 { @rows[other][j] -= scale * @rows[i][j] }
    }
  }

  var unknowns = [0.0; 4]
  for i in 0..4 { unknowns[i] = @rows[i][4] / @rows[i][i] }
  unknowns
}

test "equations that disagree are met by their weights" {
  var equations = Equations()
  equations.add([1.0, 0.0, 0.0, 0.0], 10.0, 3.0)
  equations.add([1.0, 0.0, 0.0, 0.0], 2.0, 1.0)
  equations.add([1.0, 2.0, 0.0, 0.0], 18.0, 1.0)
  found = equations.solve()
  expect found[0].is_near(8.0, 1e-6) and found[1].is_near(5.0, 1e-6) and found[2] == 0.0
}
