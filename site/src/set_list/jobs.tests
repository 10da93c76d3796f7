import json
import test_tabs { BrowserTab, css, open_tab, wait }
import ../helpers { bar_named, open_shelf, saved_library, text_of }
import ../samples/starters
import ./steps {
  is_working, open_list, open_set, report, rows, run, set_budget, set_x_height, settle, total,
}

with test_tabs

test "Thicken all leaves no hairlines, and is one step, which the sheet follows" {
  tab = open_tab("/")
  tab.click("Open hello")
  open_list(tab)
  run(tab, "Thicken all")
  expect rows(tab).all(row => row.ends_with(" 0")) and total(tab) == "515 points, 6,259 bytes"
  expect report(tab) == "Thickened 4 samples." and tab.is_disabled("Thicken all")
  expect text_of(tab, "#verdict") == "No hairlines at this size."

  run(tab, "Undo")
  expect total(tab) == "502 points, 6,137 bytes" and report(tab) == "" and tab.is_disabled("Undo")
  expect saved_library(tab).samples == starters.samples() and saved_library(tab).open == 1
}

// It has a hairline at an x-height of 10, and none at 24. Each number gives a different drawing.
fn thin(number: Int) -> Sample {
  var sample = Sample { ..bar_named("thin {number}"), letter_size: 24 }
  sample.strokes[0].nib.thickness = 4
  for edit knot in sample.strokes[0].knots { knot.angle = 90 }
  sample.strokes[0].knots[0].y += number
  sample
}

test "Thicken all does what Thicken would at the set's x-height, and only to ticked samples" {
  tab = open_set([
    thin(0),
    Sample { name: "blank" },
    Sample { ..thin(1), is_ticked: false },
    thin(2),
  ])
  set_x_height(tab, "24")
  expect tab.is_disabled("Thicken all")
  set_x_height(tab, "7")
  run(tab, "Thicken all")
  expect report(tab) == "Thickened 2 samples." and tab.is_disabled("Thicken all")
  [first, _, unticked, last] = saved_library(tab).samples else panic("there are four")
  expect unticked.strokes == thin(1).strokes and last.strokes[0].nib.thickness == 10

  alone = open_shelf([thin(0)], browser: "alone")
  alone.type("x-height", "7")
  alone.click("Thicken")
  expect first == Sample { ..thin(0), strokes: saved_library(alone).sample().strokes }
}

// A worker takes 10 ms here, so these leave a job a few rounds to go.
fn start_on_nine(kind: Kind) -> BrowserTab {
  tab = open_set(List.filled_by(9, number => thin(number)))
  tab.click(kind.label)
  wait(15ms)
  expect is_working(tab) and Kind.all.all(it => tab.is_disabled(it.label))
  tab
}

// What may happen while a job runs.
table Upset      | why: Str {
  cancel         | "you canceled it"
  close          | "the list was closed"
  open_sample    | "the list was closed"
  tick           | changed
  budget         | changed
  x_height       | changed
  their_knot     | changed
  their_budget   | changed
  unheard_knot   | changed
  unheard_budget | changed
}

test "a job that's upset stops, changes nothing, and says so" {
  set_time_limit(120s)
  (kind, upset) = (Kind.all[each(0..Kind.all.size)], Upset.all[each(0..Upset.all.size)])
  tab = start_on_nine(kind)
  var expected = saved_library(tab)
  match upset {
    :cancel => tab.click("Cancel")
    :close => tab.press("escape")
    :open_sample => tab.click(css(".set-name button", text: "thin 1"))
    :tick => {
      tab.click("Include thin 1")
      expected.samples[1].is_ticked = false
    }
    :budget => set_budget(tab, "2")
    :x_height => set_x_height(tab, "11")
    :their_knot | :unheard_knot => {
      expected.samples[8].strokes[0].knots[1].x += 1
      tab.store(:unsent, "library", json.encode(expected), is_heard: upset is :their_knot)
    }
    :their_budget | :unheard_budget =>
      tab.store(:unsent, "set", `{"budget":2}`, is_heard: upset is :their_budget)
  }

  expect is_working(tab) == (upset is :unheard_knot | :unheard_budget)
  wait(1s)
  expect tab.is_visible("{kind.label} stopped, and changed nothing: {upset.why}.")
  expect saved_library(tab).samples == expected.samples
  expect tab.is_disabled("Undo") == (upset is not :tick)
}

test "a job shows its progress, and goes on through what changes nothing" {
  tab = start_on_nine(:thicken)
  expect text_of(tab, ".set-status label") == "Thickening: 3 of 9"
  var theirs = saved_library(tab)
  theirs.open = 5
  tab.store(:unsent, "library", json.encode(theirs))
  set_budget(tab, "0")
  expect report(tab) == "Thickened 9 samples."
}
