// The figures beside the sheet, which have to be the file's.
import test_tabs { css, open_tab }
import ../helpers { bar, exported, has_ink, open_with, points_in_file, text_of }
import ../outline/reader { paths_in }
import ../pen/stroke { Knot, Nib, Stroke }

with test_tabs

test "the figures add up over the strokes, and a round dot loses most of its points" {
  // This nib's rim has 60 points.
  dot = Stroke {
    nib: Nib { shape: :oval, width: 40, thickness: 40 },
    knots: [Knot { x: 800, y: 300 }],
  }

  tab = open_with([dot, dot])
  expect tab.has_text(css(".tally"), "points, down from 120")
  expect text_of(tab, "#point-count") == "{points_in_file(exported(tab))}"
    and points_in_file(exported(tab)) < 30
}

test "a plain bar is four points, with no deviation" {
  tab = open_with([bar()])
  file = exported(tab)
  expect text_of(tab, "#point-count") == "4" and points_in_file(file) == 4
  expect text_of(tab, "#deviation") == "0.00 px"
  expect text_of(tab, "#file-size") == "{file.size} bytes"
  expect has_ink(file, 381.0, 196.0) and not has_ink(file, 379.0, 300.0)
  expect tab.downloads()[0].name == "test.svg"
}

test "the count and the drawing are the file's, at any tolerance and in any style" {
  tab = open_tab("/")
  tab.click(each("Fewest", "Smooth", "Lines"))
  var counts = List<Int>()
  for tolerance in [10, 100, 400] {
    tab.type("Tolerance", "{tolerance}")
    file = exported(tab)
    counts.push(points_in_file(file))
    expect text_of(tab, "#point-count") == points_in_file(file).with_commas()
    expect tab.attribute(css("#sheet .ink"), "d") == paths_in(file)[0]
    deviation = text_of(tab, "#deviation").cut(' ').0.to_float() else panic("it's a number")
    expect F64(tolerance) / 200.0 < deviation <= F64(tolerance) / 100.0
  }

  expect counts[0] > counts[1] > counts[2]
}

test "Lines exports no curves" {
  tab = open_tab("/")
  expect paths_in(exported(tab))[0].has('c')
  tab.click("Lines")
  expect not paths_in(exported(tab))[0].has('c') and not paths_in(exported(tab))[0].has('q')
}
