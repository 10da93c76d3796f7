// The long changes to the whole set. Each works on a copy, which replaces the shelf in one step.
import widgets/toasts
import ../background { in_background, workers_at_once }
import ../outline/svg
import ../samples/sample { Sample }
import ../samples/thicken { thickened_at }
import ../set/fitting { Fitting }
import ../set/settings { Settings }
import ../studio
import ./state

pub table Kind | label: Str {
  thicken      | "Thicken all"
  fit          | "Fit to budget"
}

// All that a job's answer depends on.
data Basis { samples: List<Sample>, settings: Settings }
data Job { kind: Kind, basis: Basis }
data Outcome { samples: List<Sample>, sentence: Text }

// A sentence that's `about` a set is only shown while the set is still that one.
data Report { sentence: Text, about: Basis? = none }

pub data Progress { stage: Text = "", done: Int = 0, count: Int = 0 }

const changed = "a sample or a setting changed meanwhile"

var job: Job? = none
var report: Report? = none
pub var progress = Progress {}

live basis = Basis { samples: studio.shelf.samples, settings: state.settings }
pub live is_running = @job is not none

pub live sentence: Text = match @report {
  some(it) if it.about is none or it.about == @basis => it.sentence
  else => ""
}

pub fn can_start(kind: Kind) -> Bool {
  not @is_running and match kind {
    :thicken => state.listing.ticked().any(row => row.has_hairline())
    :fit => state.listing.excess() is not none
  }
}

pub action start(kind: Kind) {
  skip if running

  // The press that starts a job may also have left a field, and so changed a setting.
  if not can_start(kind) { return }
  before = @basis
  (@job, @report) = (Job { kind, basis: before }, none)
  on_exit(() => @job = none)
  outcome = match kind {
    :thicken => await thicken(before)
    :fit => await fit(before)
  }

  state.catch_up()
  if @basis != before {
    @report = Report { sentence: stopped(kind, changed) }
    return
  }

  studio.apply_to_shelf(samples => samples = outcome.samples)
  @report = Report { sentence: outcome.sentence, about: @basis }
}

fn stopped(kind: Kind, why: Str) -> Text { "{kind.label} stopped, and changed nothing: {why}." }

fn stop(why: Str) {
  kind = @job?.kind else return
  start.stop()
  @report = Report { sentence: stopped(kind, why) }
}

task stop_at_a_change {
  run while @job is some(it) and it.basis != @basis

  stop(changed)
}

pub fn cancel() { stop("you canceled it") }

// The list's report goes with it, so a job that's cut short says so in a toast.
pub fn leave() {
  if @job?.kind is some(kind) { toasts.show(stopped(kind, "the list was closed")) }
  start.stop()
  @report = none
}

fn count_changed(samples: [Sample], before: Basis) -> Text {
  var count = 0
  for at, sample in samples {
    if sample != before.samples[at] { count += 1 }
  }

  count.with_noun("sample", "samples")
}

fn thicken(before: Basis) -> Outcome {
  size = before.settings.letter_size
  rows = state.listing.ticked().filter(row => row.figures is none or row.has_hairline())
  @progress = Progress { stage: "Thickening", count: rows.size }
  var samples = before.samples
  for batch in rows.chunks(workers_at_once) {
    mended = await all_of(
      batch.map(row => row.sample),
      sample => await in_background(() => thickened_at(sample, size)),
    )

    for at, row in batch { samples[row.place] = mended[at] }
    @progress.done += batch.size
  }

  Outcome { samples, sentence: "Thickened {count_changed(samples, before)}." }
}

fn fit(before: Basis) -> Outcome {
  var measures = copy state.measures
  var fitting = Fitting(before.samples, before.settings, measures)
  while fitting.next_step() is some(step) {
    missing = measures.missing(fitting.trials(), before.settings.letter_size)
    @progress = Progress { stage: "Trying {svg.exact_pixels(step)} px", count: missing.size }
    for batch in missing.chunks(workers_at_once) {
      for measured in await state.measure(batch) { measures.add(measured) }
      @progress.done += batch.size
    }

    fitting.take_step(measures)
  }

  state.keep(measures)
  samples = fitting.shelf()
  smallest = fitting.byte_count.with_noun("byte", "bytes")
  Outcome {
    samples,
    sentence: if fitting.fits() {
      "Fit changed {count_changed(samples, before)}."
    } else {
      "No step fits, so nothing changed. The smallest is {smallest}."
    },
  }
}
