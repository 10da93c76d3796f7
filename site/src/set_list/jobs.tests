import test_tabs { BrowserTab, css, open_tab, wait }
import ../helpers { bar_named, open_shelf, save_elsewhere, saved_library, text_of }
import ../pen/stroke { Knot, Nib, Stroke }
import ../samples/library { Library }
import ../samples/starters
import ./steps {
  downloaded, is_working, open_list, open_set, report, rows, run, set_budget, set_x_height, settle,
  total,
}

with test_tabs

test "Thicken all leaves no hairlines, and is one step, which the sheet follows" {
  tab = open_tab("/")
  tab.click("Open hello")
  open_list(tab)
  run(tab, "Thicken all")
  expect rows(tab).all(row => row.ends_with(" 0")) and total(tab) == "515 points, 6,259 bytes"
  expect report(tab) == "Thickened 4 samples." and tab.is_disabled("Thicken all")
  expect text_of(tab, "#verdict") == "No hairlines at this size."

  run(tab, "Undo")
  expect total(tab) == "502 points, 6,137 bytes" and report(tab) == "" and tab.is_disabled("Undo")
  expect saved_library(tab).samples == starters.samples() and saved_library(tab).open == 1
}

// It has a hairline at an x-height of 10, and none at 24. Each number gives a different drawing.
fn thin(number: Int) -> Sample {
  var sample = Sample { ..bar_named("thin {number}"), letter_size: 24 }
  sample.strokes[0].nib.thickness = 4
  for edit knot in sample.strokes[0].knots { knot.angle = 90 }
  sample.strokes[0].knots[0].y += number
  sample
}

test "Thicken all does what Thicken would at the set's x-height, and only to ticked samples" {
  tab = open_set([
    thin(0),
    Sample { name: "blank" },
    Sample { ..thin(1), is_ticked: false },
    thin(2),
  ])
  set_x_height(tab, "24")
  expect tab.is_disabled("Thicken all")
  set_x_height(tab, "7")
  run(tab, "Thicken all")
  expect report(tab) == "Thickened 2 samples." and tab.is_disabled("Thicken all")
  [first, _, unticked, last] = saved_library(tab).samples else panic("there are four")
  expect unticked.strokes == thin(1).strokes and last.strokes[0].nib.thickness == 10

  alone = open_shelf([thin(0)], browser: "alone")
  alone.type("x-height", "7")
  alone.click("Thicken")
  expect first == Sample { ..thin(0), strokes: saved_library(alone).sample().strokes }
}

fn tolerances(tab: BrowserTab) -> List<Int> {
  saved_library(tab).samples.map(sample => Int(sample.fit.tolerance))
}

test "Fit is on only while the file is over budget, and changes nothing if no step fits" {
  tab = open_set([bar_named("bar"), Sample { name: "blank" }])
  expect tab.is_disabled("Fit to budget")
  set_budget(tab, "212")
  expect tab.is_disabled("Fit to budget")
  set_budget(tab, "211")
  run(tab, "Fit to budget")
  expect report(tab) == "No step fits, so nothing changed. The smallest is 212 bytes."
  expect tolerances(tab) == [25, 25] and tab.is_disabled("Undo")
  tab.click("Include bar")
  expect tab.is_disabled("Fit to budget") and report(tab) == ""
}

test "Fit brings back no hairline that was thickened, and is one step, which the cards follow" {
  set_time_limit(120s)
  tab = open_tab("/")
  open_list(tab)
  run(tab, "Thicken all")
  set_budget(tab, "4639")
  run(tab, "Fit to budget")
  expect report(tab) == "Fit changed 4 samples." and tolerances(tab) == [100, 100, 100, 50]
  expect downloaded(tab).size == 4639 and rows(tab).all(row => row.ends_with(" 0"))
  wait(100ms)
  expect text_of(tab, ".card-count") == "59 pts|135 pts|78 pts|85 pts"
  expect text_of(tab, "#point-count") == "59"
  run(tab, "Undo")
  expect total(tab) == "515 points, 6,259 bytes"

  set_budget(tab, "4638")
  run(tab, "Fit to budget")
  expect tolerances(tab) == [150, 150, 150, 50] and downloaded(tab).size == 4310
  run(tab, "Undo")

  set_budget(tab, "4000")
  run(tab, "Fit to budget")
  expect report(tab) == "No step fits, so nothing changed. The smallest is 4,077 bytes."
  expect tolerances(tab) == [25, 25, 25, 25]
  run(tab, "Undo")
  expect total(tab) == "502 points, 6,137 bytes"
}

test "Fit leaves a sample that's unticked, or that no step shrinks" {
  set_time_limit(120s)
  tab = open_set(starters.samples() + [bar_named("bar")])
  tab.click("Include flourish")
  run(tab, "Thicken all")
  expect downloaded(tab).size == 5099
  set_budget(tab, "3500")
  run(tab, "Fit to budget")
  expect report(tab) == "Fit changed 3 samples." and tolerances(tab) == [150, 150, 150, 25, 25]
  expect downloaded(tab).size == 3373
    and saved_library(tab).samples[3].strokes[0].nib.thickness == 4
}

test "a sample that has hairlines takes each step, and they don't prevent the download" {
  set_time_limit(120s)
  tab = open_set(starters.samples())
  set_budget(tab, "4000")
  run(tab, "Fit to budget")
  expect tolerances(tab) == [200, 200, 200, 200] and total(tab) == "279 points, 3,848 bytes"
  expect rows(tab).map(row => row.words().list()[3]) == ["5", "11", "4", "13"]
  expect downloaded(tab).size == 3848
}

// A round nib gives Fit something to drop. A worker takes 10 ms here, so a job is left with a few
// rounds to go.
fn start_on_nine(tab: BrowserTab, kind: Kind, round: Int) {
  var samples = List.filled_by(9, number => thin(number))
  for edit sample in samples {
    sample.strokes.push(Stroke {
      nib: Nib { shape: :oval, width: 40, thickness: 40 },
      knots: [Knot { x: 800 + round, y: 300 }],
    })
  }

  save_elsewhere(tab, Library { samples, open: 0 })
  tab.store(:unsent, "set", `{"budget":2300}`)
  if tab.count(css("dialog")) == 0 { open_list(tab) } else { settle(tab) }
  tab.click(kind.label)
  wait(15ms)
  expect is_working(tab) and Kind.all.all(it => tab.is_disabled(it.label))
}

// What may happen while a job runs.
table Upset      | why: Str {
  cancel         | "you canceled it"
  close          | "the list was closed"
  open_sample    | "the list was closed"
  tick           | changed
  budget         | changed
  x_height       | changed
  their_knot     | changed
  their_label    | changed
  their_budget   | changed
  unheard_knot   | changed
  unheard_budget | changed
}

// Returns the samples as they should be afterward.
fn cause(tab: BrowserTab, upset: Upset) -> List<Sample> {
  var library = saved_library(tab)
  match upset {
    :cancel => tab.click("Cancel")
    :close => tab.press("escape")
    :open_sample => tab.click(css(".set-name button", text: "thin 1"))
    :tick => {
      tab.click("Include thin 1")
      library.samples[1].is_ticked = false
    }
    :budget | :x_height => {
      tab.type(if upset is :budget { "Budget (bytes)" } else { "x-height (px)" }, "11")
      tab.press("enter")
    }
    :their_knot | :unheard_knot => {
      library.samples[8].strokes[0].knots[1].x += 1
      save_elsewhere(tab, library, is_heard: upset is :their_knot)
    }
    :their_label => {
      library.samples[8].label = "theirs"
      save_elsewhere(tab, library)
    }
    :their_budget | :unheard_budget =>
      tab.store(:unsent, "set", `{"budget":2}`, is_heard: upset is :their_budget)
  }

  library.samples
}

test "a job that's upset stops, changes nothing, and says so" {
  set_time_limit(120s)
  kind = each(Kind.thicken, :fit)
  tab = open_tab("/")
  for round, upset in Upset.all {
    said = "{kind.label} stopped, and changed nothing: {upset.why}."
    start_on_nine(tab, kind, round)
    expect not tab.is_visible(said)
    expected = cause(tab, upset)
    expect is_working(tab) == (upset is :unheard_knot | :unheard_budget)
    wait(1s)
    expect tab.is_visible(said) and saved_library(tab).samples == expected
    expect tab.is_disabled("Undo") == (upset is not :tick)

    // A toast takes a while to go.
    if tab.count(css("dialog")) == 0 { wait(10s) }
  }
}

test "a job shows its progress, and goes on through what changes nothing" {
  (kind, under_way, said) = each(
    (Kind.thicken, "Thickening: 3 of 9", "Thickened 9 samples."),
    (Kind.fit, "Trying 0.5 px: 3 of 9", "Fit changed 9 samples."),
  )

  tab = open_tab("/")
  start_on_nine(tab, kind, 0)
  expect text_of(tab, ".set-status label") == under_way
  save_elsewhere(tab, Library { ..saved_library(tab), open: 5 })
  set_budget(tab, "0")
  expect report(tab) == said
}

test "Undo stops a job, and takes back the step before it" {
  tab = open_tab("/")
  start_on_nine(tab, :thicken, 0)
  earlier = saved_library(tab).samples
  tab.click("Include thin 1")
  set_budget(tab, "100")
  tab.click("Fit to budget")
  tab.press("ctrl+z")
  wait(1s)
  expect report(tab) == "Fit to budget stopped, and changed nothing: {changed}."
  expect saved_library(tab).samples == earlier
}

test "when two tabs run jobs at once, one of them is done whole, and the other stops" {
  set_time_limit(120s)
  (first, second) = (open_tab("/"), open_tab("/"))
  open_list(second)
  start_on_nine(first, :thicken, 0)
  second.click("Fit to budget")
  expect is_working(first) and is_working(second)
  wait(1s)
  expect report(first) == "Thickened 9 samples."
  expect report(second) == "Fit to budget stopped, and changed nothing: {changed}."
  expect tolerances(first).all(it => it == 25) and rows(second).all(row => row.ends_with(" 0"))
}
