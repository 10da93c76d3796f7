import ../helpers { bar_named }
import ../ink/model { Tangle }
import ../outline/reader { numbers_in, paths_in }
import ../samples/export { Export }
import ../samples/measures { Measured }
import ../samples/starters
import ../samples/thicken { thickened, thickened_at }
import ../samples/tracing { Tracing }
import ./settings { Budget }

fn fitted(shelf: [Sample], settings: Settings) -> Fitting {
  var measures = Measures()
  size = settings.letter_size
  for request in measures.missing(shelf, size) { measures.add(Measured(request)) }
  var fitting = Fitting(shelf, settings, measures)
  while fitting.next_step() is not none {
    for request in measures.missing(fitting.trials(), size) { measures.add(Measured(request)) }
    fitting.take_step(measures)
  }

  fitting
}

fn tolerances(shelf: [Sample]) -> List<Int> { shelf.map(sample => Int(sample.fit.tolerance)) }

test "a sample skips the steps that would give it a hairline, and may take a later one" {
  set_time_limit(120s)
  shelf = starters.samples().map(sample => thickened(sample))
  fitting = fitted(shelf, Settings { budget: 4639 })
  expect tolerances(fitting.shelf()) == [100, 100, 100, 50] and fitting.byte_count == 4639
}

test "if no step fits, nothing changes" {
  fitting = fitted([bar_named("bar")], Settings { budget: 211 })
  expect not fitting.fits() and fitting.byte_count == 212 and fitting.shelf() == [bar_named("bar")]
}

// A slow model of README.md's rule for Fit to budget. It works from each sample's own export, and
// keeps nothing.
data Plain { byte_count: Int, has_hairline: Bool }

fn plainly(sample: Sample, size: LetterSize) -> Plain {
  tracing = Tracing(sample)
  file = Export(tracing.outlines(), sample.label).file
  box = numbers_in(file, "viewBox")
  lengths = [box[2], box[3], 46000.0 - box[1]].map(steps => {
    // Adding zero turns -0.0 into 0.0, which is written with no sign.
    text = ((steps * F64(size) / 140.0).round() / 100.0 + 0.0).to_fixed(2)
    "{text.strip_suffix(".00") else text.strip_suffix("0") else text}"
  })

  frame = `<symbol id="pen-a" viewBox="" width="" height="" data-baseline=""></symbol>` + "\n"
  Plain {
    byte_count: frame.size
      + file.lines().filter(line => line.starts_with("<title>")).sum(line => line.size)
      + box.map(steps => steps.to_fixed(0)).join(" ").size
      + lengths.sum(text => text.size)
      + paths_in(file).sum(path => `<path d=""/>`.size + path.size),
    has_hairline: not hairlines.find(tracing.inks, size).is_empty(),
  }
}

// The shelf and the file's size after each step.
fn plain_steps(take shelf: List<Sample>, size: LetterSize) -> List<(List<Sample>, Int)> {
  var after = List<(List<Sample>, Int)>()
  for step in [25, 50, 75, 100, 150, 200, 300, 400] {
    var byte_count = 48
    for edit sample in shelf {
      if not sample.is_ticked or sample.strokes.is_empty() { continue }
      var now = plainly(sample, size)
      if sample.fit.tolerance < step {
        var looser = copy sample
        looser.fit.tolerance = step
        then = plainly(looser, size)
        would_harm = then.has_hairline and not now.has_hairline
        if then.byte_count < now.byte_count and not would_harm { (sample, now) = (looser, then) }
      }

      byte_count += now.byte_count
    }

    after.push((shelf, byte_count))
  }

  after
}

data Entry { tangle: Tangle, fit: Fit, label: Text, is_ticked: Bool, is_thickened: Bool }
type Others = List<Entry> where it.size <= 2
type Place = Int where 0 <= it < 8

test "Fit agrees with the slow model, at a budget that a step just meets or just misses" (
  first: Tangle,
  label: Text,
  others: Others,
  size: LetterSize,
  place: Place,
  just_misses: Bool,
) {
  set_time_limit(120s)

  // A nib that's only just thick enough is the likeliest to get a hairline.
  var shelf: List<Sample> = [Sample { name: "a" }]
  for entry in [Entry { tangle: first, fit: Fit {}, label, is_ticked: true, is_thickened: true }]
      + others {
    var stroke = entry.tangle.stroke()
    stroke.nib.thickness = 1 + stroke.nib.thickness % 4
    sample = Sample {
      name: "a",
      strokes: [stroke],
      fit: entry.fit,
      label: entry.label,
      is_ticked: entry.is_ticked,
    }

    shelf.push(if entry.is_thickened { thickened_at(sample, size) } else { sample })
  }

  after = plain_steps(shelf, size)
  budget = Budget(after[place].1 - if just_misses { 1 } else { 0 })
  at_first = 48 + shelf[1..].filter(it => it.is_ticked).sum(it => plainly(it, size).byte_count)
  (expected, byte_count) = if at_first <= budget {
    (shelf, at_first)
  } else {
    after.first_where(((_, count)) => count <= budget) else (shelf, after[7].1)
  }

  fitting = fitted(shelf, Settings { letter_size: size, budget })
  expect fitting.shelf() == expected and fitting.byte_count == byte_count
  expect fitting.fits() == (byte_count <= budget)
}
