// Mends hairlines, by making nibs thicker.
import ../ink/hairlines { LetterSize }
import ../pen/stroke { Thickness }
import ./sample { Sample }
import ./tracing { Tracing }

// The two differ only in that some nibs may be thicker.
spec fn is_thickening(sample: Sample, earlier: Sample) -> Bool {
  sample.name == earlier.name
    and sample.label == earlier.label
    and sample.fit == earlier.fit
    and sample.letter_size == earlier.letter_size
    and sample.is_ticked == earlier.is_ticked
    and sample.strokes.size == earlier.strokes.size
    and every i, stroke in earlier.strokes {
      sample.strokes[i].knots == stroke.knots
        and sample.strokes[i].nib.shape == stroke.nib.shape
        and sample.strokes[i].nib.width == stroke.nib.width
        and sample.strokes[i].nib.thickness >= stroke.nib.thickness
    }
}

// Thickens the nib of each stroke that has a hairline, a pixel at a time, until none has.
pub fn thickened(take sample: Sample) -> Sample {
  claim is_thickening(result, old sample)

  var tracing = Tracing(sample)
  loop {
    thin = hairlines.find(tracing.inks, sample.letter_size)
    var has_changed = false
    for at in Set.of(thin.map(hairline => hairline.stroke)) {
      sample.strokes[at].nib.thickness =
        Thickness.of(sample.strokes[at].nib.thickness + 1) else continue
      has_changed = true
    }

    if not has_changed { return sample }
    tracing = tracing.updated(sample.drawing())
  }
}

// What Thicken would do at another x-height. The sample keeps its own.
pub fn thickened_at(sample: Sample, size: LetterSize) -> Sample {
  claim is_thickening(result, sample)

  Sample { ..thickened(Sample { ..sample, letter_size: size }), letter_size: sample.letter_size }
}
