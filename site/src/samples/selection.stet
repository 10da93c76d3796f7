// A whole stroke of a sample, or one of its knots.
pub data Selection { stroke: Size, knot: Size? = none }
