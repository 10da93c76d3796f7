fn intent_after(path: [(F64, F64)]) -> Intent {
  var finger = Finger(PointerEvent {})
  for (x, y) in path { finger.follow(PointerEvent { client_x: x, client_y: y }) }
  finger.intent()
}

test "a touch is a tap for 10 pixels, and then its furthest reach each way decides" {
  expect intent_after([(10.0, -10.0)]) == :tap
  expect intent_after([(-11.0, 0.0), (0.0, 0.0)]) == :drag
  expect intent_after([(30.0, 30.0)]) == :drag
  expect intent_after([(0.0, 11.0), (0.0, 0.0)]) == :stray
  expect intent_after([(30.0, 0.0), (30.0, -31.0)]) == :stray
}
