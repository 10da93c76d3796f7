import random
import test_tabs { BrowserTab, css, wait }
import ./helpers {
  bar, delete_sample, drag, open_with, press_sheet_keys, save_elsewhere, saved_library,
  wait_for_cards,
}
import ./outline/reader { paths_in }
import ./pen/stroke { Nib, Stroke }
import ./samples/sample { Sample }

with test_tabs

// Each of the ways that a person can change her work.
type Step =
  | name
  | label
  | tolerance
  | style
  | width
  | letter_size
  | nudge
  | add_knot
  | pull_ink
  | draw
  | duplicate
  | delete
  | undo
  | redo

// A different `number` makes a different change.
fn take_step(tab: BrowserTab, step: Step, number: Int) {
  match step {
    :name => tab.type("Sample name", "name {number}")
    :label => tab.type("Label", "label {number}")
    :tolerance => tab.type("Tolerance", "{100 + 5 * number}")
    :style => tab.click(if number % 2 == 0 { "Lines" } else { "Smooth" })
    :width => if tab.is_visible("Width") { tab.type("Width", "{50 + number}") }
    :letter_size => tab.type("x-height", "{15 + number}")
    :nudge => press_sheet_keys(tab, "shift+right")
    :add_knot => press_sheet_keys(tab, "a")
    :pull_ink => drag(tab, (415.0, 350.0), (415.0, 380.0))
    :draw => {
      tab.click("Draw")
      drag(tab, (700.0, 200.0), (800.0 + F64(number), 300.0))
      tab.click("Shape")
    }
    :duplicate => tab.click("Duplicate sample")
    :delete => delete_sample(tab)
    :undo => press_sheet_keys(tab, "ctrl+z")
    :redo => press_sheet_keys(tab, "ctrl+shift+z")
  }
}

// What the page shows of her work. Reading it sends the page no event, which might save something.
fn work_shown(tab: BrowserTab) -> List<Text> {
  wait_for_cards(tab)
  box = tab.attribute(css(`[aria-current="true"] svg`), "viewBox") else panic("it has a box")
  tab.texts(css(".card-button, .tally, .figures, [aria-label^='Kind'] [aria-pressed='true']"))
    + ["Sample name", "Label", "Tolerance", "x-height"].map(field => tab.value(field))
    + [box]
}

fn expect_reload_loses_nothing(tab: BrowserTab) {
  shown = work_shown(tab)
  tab.reload()
  expect work_shown(tab) == shown
}

test "each kind of change outlasts a reload that comes straight after it" {
  set_time_limit(120s)
  tab = open_with([bar()])
  for number, step in Step.all {
    // A reload leaves nothing to undo or redo.
    if step is :undo | :redo { take_step(tab, :duplicate, number) }
    if step is :redo { take_step(tab, :undo, number) }
    take_step(tab, step, number)
    expect_reload_loses_nothing(tab)
  }
}

// Opening a tab is slow, so each has many runs.
test "so does any run of changes" {
  set_time_limit(120s)
  var rng = random.new(each(0..3))
  tab = open_with([bar()])
  for _ in 0..8 {
    for number in 0..=rng.below(4) { take_step(tab, Step.all[rng.below(Step.all.size)], number) }
    expect_reload_loses_nothing(tab)
  }
}

// Whatever the step, the other tab has changed the very sample that's open here, or added one.
test "no change here erases another tab's, whether or not this tab heard of that" {
  set_time_limit(120s)
  (is_heard, is_added) = (each(false, true), each(false, true))
  tab = open_with([bar()])
  for number, step in Step.all {
    if step is :undo | :redo { take_step(tab, :duplicate, number) }
    if step is :redo { take_step(tab, :undo, number) }

    // Leaving a field saves, which would bring this tab up to date before its step.
    tab.focus(css("#sheet"))
    var newer = saved_library(tab)
    theirs = Sample { ..newer.sample(), name: "theirs {number}" }
    if is_added { newer = newer.added(theirs) } else { newer.samples[newer.open] = theirs }
    save_elsewhere(tab, newer, is_heard: is_heard)

    // Their sample is only this tab's to change once it's shown here.
    if tab.value("Sample name") == theirs.name { tab.click("Duplicate sample") }
    take_step(tab, step, number)
    expect saved_library(tab).samples.has(theirs)
  }
}

// A card may have no picture yet. If it has one, that and its count are its own sample's file's.
fn expect_true_cards(tab: BrowserTab) {
  for at, sample in saved_library(tab).samples {
    card = ".card-button:nth-child({at + 1})"
    expect tab.texts(css("{card} .card-title")) == [sample.shown_name()]
    if tab.count(css("{card} :is(svg, .card-count)")) == 0 { continue }
    file = Export(Tracing(sample).outlines(), sample.label).file
    expect tab.texts(css("{card} .card-count")) == ["{file.bytes.count(it => it == ',')} pts"]
    expect tab.count(css("{card} path")) == paths_in(file).size
    for i, path in paths_in(file) {
      expect tab.attribute(css("{card} path:nth-child({i + 1})"), "d") == path
    }
  }
}

// A picture takes 10 ms here, so the short waits leave some on their way as the shelf changes.
test "no card ever shows another sample's ink or count, or an old one" {
  set_time_limit(120s)
  var rng = random.new(each(0..3))
  tab = open_with([bar()])
  for number in 0..12 {
    step = [Step.duplicate, :draw, :nudge, :delete, :undo][rng.below(5)]
    take_step(tab, step, number)
    expect_true_cards(tab)

    // Another tab adds a stroke to the first sample, and turns the shelf around.
    if rng.below(3) == 0 {
      var newer = saved_library(tab)
      newer.samples[0].strokes.push(Stroke { ..bar(), nib: Nib { width: 50 + number } })
      newer.samples.reverse()
      save_elsewhere(tab, newer)
    }

    wait(5ms * rng.below(4))
    expect_true_cards(tab)
  }

  wait_for_cards(tab)
  expect_true_cards(tab)
}
