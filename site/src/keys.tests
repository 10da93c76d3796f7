import random
import test_tabs { BrowserTab, css }
import ./geometry/vector { Vector }
import ./helpers {
  bar, click_at, drag, open_desktop, open_with, places, press_sheet_keys, saved_strokes, text_of,
}
import ./pen/editing { shifted }
import ./pen/stroke { Nib, Stroke }

with test_tabs

test "a blank sample can be given a stroke from the keyboard" {
  tab = open_with([])
  tab.press("i")
  tab.press("right")
  expect saved_strokes(tab).map(places) == [[(601, 280), (601, 420)]]
}

test "a stroke is inserted in the part of the sheet that's in view" {
  tab = open_with([])
  tab.click("Zoom in")
  press_sheet_keys(tab, "right up i")

  // At this zoom, each press pans by 60 pixels of the sheet across, or 35 down.
  expect saved_strokes(tab).map(places) == [[(660, 245), (660, 385)]]
}

test "the keyboard can bring the side of a zoomed sheet into view" {
  tab = open_with([bar()])
  tab.click("Zoom in")
  tab.press("escape")
  for _ in 0..6 { press_sheet_keys(tab, "left") }
  expect tab.attribute(css("#sheet > g"), "transform") == "translate(0 -350) scale(2)"
  expect saved_strokes(tab) == [bar()]
}

// All that a pointer can do on the sheet. The nib's two handles have sliders.
type Gesture = draw | drag_knot | pull_spine | move_stroke | select_nothing | pan

fn by_pointer(tab: BrowserTab, gesture: Gesture) {
  match gesture {
    :draw => {
      tab.click("Draw")
      drag(tab, (600.0, 290.0), (600.0, 430.0))
      tab.click("Shape")
    }
    :drag_knot => drag(tab, (400.0, 500.0), (420.0, 500.0))
    :pull_spine => drag(tab, (400.0, 348.0), (420.0, 348.0))
    :move_stroke => drag(tab, (415.0, 350.0), (435.0, 350.0))
    :select_nothing => click_at(tab, 800.0, 350.0)
    :pan => {
      tab.click("Zoom in")
      drag(tab, (400.0, 100.0), (1100.0, 100.0))
    }
  }
}

fn by_keys(tab: BrowserTab, gesture: Gesture) {
  if gesture == :pan { tab.press_in("Zoom in", "enter") }
  keys: Str = match gesture {
    :draw => "i shift+down"
    :drag_knot => "n shift+right shift+right"
    :pull_spine => "a shift+right shift+right"
    :move_stroke => "w shift+right shift+right"
    :select_nothing => "escape"
    :pan => "escape left left left left left left n"
  }

  press_sheet_keys(tab, keys)
}

test "the keys can do whatever a pointer can" {
  set_time_limit(120s)
  gesture = each(Gesture.all)
  outcomes = [false, true].map(uses_keys => {
    tab = open_with([bar()], browser: "{uses_keys}")
    if uses_keys { by_keys(tab, gesture) } else { by_pointer(tab, gesture) }
    zoom = tab.attribute(css("#sheet > g"), "transform")
    (saved_strokes(tab), zoom, tab.texts(css("aside h2")))
  })

  expect outcomes[1] == outcomes[0]
}

fn hold(tab: BrowserTab, key: Str, repeats: Int) {
  tab.key_down(key)
  for _ in 0..repeats { tab.key_repeat(key) }
}

test "a held arrow key is saved as it goes, and is one step to undo" {
  set_time_limit(120s)
  tab = open_with([bar()])
  tab.focus(css("#sheet"))
  hold(tab, "right", 249)
  expect places(saved_strokes(tab)[0])[0] == (650, 200)
  tab.key_up("right")
  tab.click("Undo")
  expect saved_strokes(tab) == [bar()]
  for _ in 0..3 { press_sheet_keys(tab, "right") }
  expect places(saved_strokes(tab)[0])[0] == (403, 200)
  tab.click("Undo")
  expect places(saved_strokes(tab)[0])[0] == (402, 200)
}

// The knot starts near the sheet's corner, so that some presses and repeats can't move it. The keys
// between the presses select something else, or make a change of their own.
test "Undo takes back one press of an arrow key at a time, however long each was held" {
  set_time_limit(120s)
  var rng = random.new(each(0..3))
  tab = open_with([shifted(bar(), Vector { x: -397.0, y: -197.0 })])
  tab.focus(css("#sheet"))
  var steps: List<List<Stroke>> = [saved_strokes(tab)]
  for _ in 0..16 {
    key = ["left", "left", "up", "up", "right", "down", "c", "w", "n"][rng.below(9)]
    is_shifted = key.size > 1 and rng.below(4) == 0
    if is_shifted { tab.key_down("shift") }
    hold(tab, key, if key.size > 1 { rng.below(5) } else { 0 })
    if steps.last() != saved_strokes(tab) { steps.push(saved_strokes(tab)) }
    tab.key_up(key)
    if is_shifted { tab.key_up("shift") }
  }

  for strokes in reverse steps {
    expect saved_strokes(tab) == strokes
    tab.press("ctrl+z")
  }

  for strokes in steps {
    expect saved_strokes(tab) == strokes
    tab.press("ctrl+y")
  }
}

test "a repeat that comes after something else is a step of its own" {
  tab = open_with([bar()])
  tab.click("Lines")
  tab.focus(css("#sheet"))
  hold(tab, "right", 2)
  tab.press(each("c", "ctrl+z"))
  strokes = saved_strokes(tab)
  for _ in 0..2 { tab.key_repeat("right") }
  tab.key_up("right")
  expect saved_strokes(tab) != strokes
  tab.click("Undo")
  expect saved_strokes(tab) == strokes and tab.attribute("Lines", "aria-pressed") == "true"
}

test "while Draw is chosen the knots' keys do nothing, and I inserts a stroke with the pen" {
  tab = open_desktop()
  for button in ["Draw", "Oval"] { tab.click(button) }
  tab.type("Thickness", "40")
  press_sheet_keys(tab, "right a c")
  expect tab.is_disabled("Undo") and text_of(tab, "#point-count") == "4"
  tab.press("i")
  [first, second] = saved_strokes(tab) else panic("there should be two strokes")
  expect tab.attribute("Shape", "aria-pressed") == "true" and first == bar()
  expect places(second) == [(600, 280), (600, 420)]
  expect second.nib == Nib { shape: :oval, width: 40, thickness: 40 }
  tab.click("Undo")
  expect saved_strokes(tab) == [bar()] and tab.is_disabled("Undo")
}

test "N and P go from one stroke on to the next, and around, and A goes back from a last knot" {
  tab = open_desktop(strokes: [bar(), shifted(bar(), Vector { x: 200.0 })])
  press_sheet_keys(tab, "n n right n n right p right")
  expect saved_strokes(tab).map(places) == [[(401, 200), (400, 500)], [(601, 200), (601, 500)]]
  tab.press("a")
  expect places(saved_strokes(tab)[1]) == [(601, 200), (601, 350), (601, 500)]
  expect tab.is_visible("Knot 2 of 3")
}
