// The sliders, under a finger and a mouse.
import test_tabs { BrowserTab, css, open_blank_tab, open_tab, wait }
import ../helpers { open_desktop, open_phone, saved_strokes, text_of }

with test_tabs

// Puts a finger this far along a slider's track, and slides it by so many pixels.
fn slide_finger(tab: BrowserTab, label: Str, from: F64, right: F64, down: F64) {
  tab.finger_down(label, from, 12.0)
  tab.finger_move(label, from + right, 12.0 + down)
}

fn figures(tab: BrowserTab) -> List<Text> {
  [tab.value("Tolerance"), tab.value("Width"), text_of(tab, "#point-count, #file-size")]
}

test "a swipe from a slider only scrolls, a tap sets it, and a canceled drag doesn't" {
  set_time_limit(120s)
  tab = open_phone(390, 844)
  untouched: List<Text> = ["25", "50", "88|1,112 bytes"]
  tab.finger_down("Tolerance", 190.0, 12.0)
  top = tab.bounding_box(css("header.top")).y
  tab.finger_move("Tolerance", 190.0, -188.0)
  tab.finger_up()
  expect tab.bounding_box(css("header.top")).y < top - 100.0
  for label in ["Width", "Thickness", "Angle", "Pressure", "x-height"] {
    for down in [-80.0, 50.0] {
      tab.scroll_by(label, 0.0, 60.0)
      slide_finger(tab, label, 190.0, 0.0, down)
      tab.finger_up()
    }
  }

  expect figures(tab) == untouched and tab.is_disabled("Undo")
  tab.reload()
  expect figures(tab) == untouched

  tab.finger_down("Width", 20.0, 12.0)
  tab.finger_up()
  narrower = tab.value("Width")
  expect (narrower.to_int() else panic("it's a number")) < 20
  tab.click("Undo")
  expect figures(tab) == untouched and tab.is_disabled("Undo")

  slide_finger(tab, "Tolerance", 40.0, 120.0, 0.0)
  expect tab.attribute("Tolerance", "aria-valuetext") != "0.25 px"
  tab.cancel_touch()
  expect figures(tab) == untouched and figures(open_tab("/")) == untouched
  tab.click("Redo")
  expect tab.value("Width") == narrower
}

test "a drag that comes back to its start after Escape saves what it shows" {
  tab = open_tab("/")
  tab.click("Open hello")
  width = tab.bounding_box("x-height").width
  (ten, eighteen) = (8.0 + (width - 16.0) * 4.0 / 18.0, 8.0 + (width - 16.0) * 12.0 / 18.0)
  tab.point_at("x-height", ten, 12.0)
  tab.pointer_down()
  tab.point_at("x-height", eighteen, 12.0)
  expect tab.value("x-height") == "18"
  tab.press("escape")
  tab.point_at("x-height", ten, 12.0)
  tab.pointer_up()
  wait(100ms)
  expect tab.value("x-height") == "10" and open_tab("/").value("x-height") == "10"
  tab.reload()
  expect tab.value("x-height") == "10"
}

test "Home and End reach each slider's limits, and a new sample has the open one's settings" {
  tab = open_desktop()
  for (label, least, most) in [
    ("Tolerance", "0.10 px", "4.00 px"), ("Width", "4 px", "120 px"),
    ("Thickness", "1 px", "40 px"), ("Angle", "-180°", "180°"), ("Pressure", "5%", "200%"),
    ("x-height", "6 px", "24 px"),
  ] {
    for (key, shown) in [("home", least), ("end", most)] {
      tab.press_in(label, key)
      expect tab.attribute(label, "aria-valuetext") == shown
    }
  }

  for button in ["Smooth", "New sample"] { tab.click(button) }
  tab.reload()
  expect tab.value("Sample name") == "sample" and tab.attribute("Smooth", "aria-pressed") == "true"
  expect tab.texts(css(".slider .number")) == ["4.00 px", "24 px"]
}

test "a finger on the pen's slider is no step, but it ends a spell of typing" {
  tab = open_phone(390, 844)
  for target in ["Draw", "Label"] { tab.tap(target) }
  tab.press("a")
  expect tab.is_disabled("Undo")
  slide_finger(tab, "Width", 40.0, 120.0, 0.0)
  if each(false, true) { tab.cancel_touch() } else { tab.finger_up() }
  expect tab.is_focused("Label")
  tab.click("Undo")
  expect tab.value("Label") == "" and tab.is_disabled("Undo")
}

test "a drag is a step, and is saved, when a key takes its slider away" {
  tab = open_desktop()
  tab.point_at("Width", 100.0, 12.0)
  tab.pointer_down()
  tab.point_at("Width", 150.0, 12.0)
  width = tab.value("Width")
  expect width != "40" and tab.is_disabled("Undo")
  tab.press("d")
  expect "{saved_strokes(tab)[0].nib.width}" == width and tab.is_enabled("Undo")
}
