import ../ink/ink { Fit }
import ../ink/model { Tangle }

test "Thicken leaves no hairline, and doesn't touch a sample that has none" (
  tangle: Tangle,
  fit: Fit,
  letter_size: LetterSize,
) {
  set_time_limit(120s)

  // A thicker nib would seldom leave anything to mend.
  var stroke = tangle.stroke()
  stroke.nib.thickness = 1 + stroke.nib.thickness % 8
  mended = thickened(Sample { name: "", strokes: [stroke], fit, letter_size })
  expect hairlines.find(Tracing(mended).inks, letter_size).is_empty()
  expect thickened(mended) == mended
}
