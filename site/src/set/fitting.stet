// Loosens tolerances, a step at a time, until the set's file fits its budget.
import ../ink/hairlines { LetterSize }
import ../ink/ink { Fit, Tolerance }
import ../samples/measures { Figures, Measures, Request }
import ../samples/sample { Sample }
import ./listing { Listing }
import ./settings { Settings }
import ./symbol

pub const steps: List<Tolerance> = [25, 50, 75, 100, 150, 200, 300, 400]

// The two differ only in a ticked sample's tolerance, which is looser and gives no first hairline.
spec fn is_loosening(sample: Sample, earlier: Sample, size: LetterSize) -> Bool {
  sample == earlier
    or (earlier.is_ticked
      and sample.is_ticked
      and sample.name == earlier.name
      and sample.label == earlier.label
      and sample.strokes == earlier.strokes
      and sample.letter_size == earlier.letter_size
      and sample.fit.style == earlier.fit.style
      and sample.fit.tolerance > earlier.fit.tolerance
      and (has_hairline(earlier, size) or not has_hairline(sample, size)))
}

spec fn has_hairline(sample: Sample, size: LetterSize) -> Bool {
  Figures(Request(sample, size)).hairline_count > 0
}

// Measuring is slow, so the caller does that for each step's `trials`, and then takes the step.
pub type Fitting {
  pub readonly earlier: List<Sample>,
  pub readonly settings: Settings,
  pub readonly byte_count: Int,
  samples: List<Sample>,
  steps_taken: Size,
}
  claim @samples.size == @earlier.size
  claim every at, sample in @samples { is_loosening(sample, @earlier[at], @settings.letter_size) }

// `measures` has to have the figures of the whole shelf.
pub fn Fitting.new(shelf: [Sample], settings: Settings, measures: Measures) -> Fitting {
  claim result.earlier == shelf and result.settings == settings

  byte_count = file_size(shelf, settings, measures)
  Fitting { earlier: shelf, settings, byte_count, samples: shelf, steps_taken: 0 }
}

fn file_size(shelf: [Sample], settings: Settings, measures: Measures) -> Int {
  Listing(shelf, settings, measures).total()?.byte_count else panic("the set has its figures")
}

pub fn Fitting.fits(self) -> Bool { @byte_count <= (@settings.budget else return true) }

// There's none once the file fits, or the steps have run out.
pub fn Fitting.next_step(self) -> Tolerance? {
  if @fits() { none } else { steps.get(@steps_taken) }
}

// The samples that could take the next step, as they'd be if they did.
pub fn Fitting.trials(self) -> List<Sample> {
  step = @next_step() else return []
  @samples.filter_map(sample => trial(sample, step))
}

fn trial(sample: Sample, step: Tolerance) -> Sample? {
  if not sample.is_ticked or sample.strokes.is_empty() or sample.fit.tolerance >= step {
    return none
  }

  Sample { ..sample, fit: Fit { ..sample.fit, tolerance: step } }
}

pub fn Fitting.take_step(edit self, measures: Measures) {
  claim @earlier == old @earlier and @settings == old @settings

  step = @next_step() else return
  size = @settings.letter_size
  @samples = @samples.map(sample => after_step(sample, step, size, measures))
  @byte_count = file_size(@samples, @settings, measures)
  @steps_taken += 1
}

fn after_step(sample: Sample, step: Tolerance, size: LetterSize, measures: Measures) -> Sample {
  claim is_loosening(result, sample, size)

  looser = trial(sample, step) else return sample
  now = measures.figures_of(sample, size) else panic("the sample was measured")
  then = measures.figures_of(looser, size) else panic("its trial was measured")
  (name, label) = (sample.shown_name(), sample.label)
  shrinks = symbol.line(name, label, then.picture, size).size
    < symbol.line(name, label, now.picture, size).size
  if shrinks and (now.hairline_count > 0 or then.hairline_count == 0) { looser } else { sample }
}

// The shelf that Fit leaves. If the file doesn't fit, that's the one that it was given.
pub fn Fitting.shelf(self) -> List<Sample> {
  claim @fits() or result == @earlier
  claim result.size == @earlier.size
  claim every at, sample in result { is_loosening(sample, @earlier[at], @settings.letter_size) }

  if @fits() { @samples } else { @earlier }
}
