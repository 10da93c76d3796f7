// What she has selected on the sheet.
import ./sample { Sample }

// A whole stroke of a sample, or one of its knots.
pub data Selection { stroke: Size, knot: Size? = none }

// A sample opens with a knot selected, so that its handles are there to be seen.
pub fn first_knot(sample: Sample) -> Selection? {
  knots = try sample.strokes.first()?.knots
  Selection { stroke: 0, knot: knots.size / 5 }
}
