import crc
import ../geometry/vector { Vector }
import ../helpers { bar }
import ../outline/reader { numbers_in, paths_in }
import ../pen/editing { shifted }
import ../samples/export { Export }
import ../samples/sample { Sample }
import ../samples/starters
import ../samples/tracing { Tracing }

fn line_for(sample: Sample, size: LetterSize) -> Text {
  line(sample.shown_name(), sample.label, Picture(Tracing(sample)), size)
}

test "the bar's line" {
  expect line_for(Sample { name: "bar", strokes: [bar()] }, 10)
    == `<symbol id="pen-bar" viewBox="37990 19490 4020 31020" width="2.87" height="22.16" `
      + `data-baseline="18.94"><path d="M42000,19500l0,31000l-4000,0l0,-31000z"/></symbol>`
      + "\n"
}

test "a label comes once, between the opening tag and the first path" {
  sample = Sample { name: "bars", strokes: [bar(), bar()] }
  expect line_for(Sample { ..sample, label: " 1,2 " }, 10)
    == line_for(sample, 10).replace(`"><path`, `"><title>1&#44;2</title><path`)
}

test "with no label, each starter's line has the checksum that it had before there were labels" {
  label = each("", "   ")
  expect starters.samples().map(it => crc.crc32(0, line_for(Sample { ..it, label }, 10)))
    == [2282640845, 4088679033, 1584826365, 88464916]
}

test "a box that starts under the baseline is a negative distance from it" {
  var low = shifted(bar(), Vector { y: 100.0 })
  low.knots[0].y = 500
  expect line_for(Sample { name: "low", strokes: [low] }, 7)
    .contains(` width="2.01" height="5.51" data-baseline="-1.75">`)
}

test "a symbol has the box and the paths of its sample's own export" {
  sample = starters.samples()[each(0..4)]
  (own, symbol) = (Export(Tracing(sample).outlines(), "").file, line_for(sample, 17))
  expect numbers_in(symbol, "viewBox") == numbers_in(own, "viewBox")
  paths = paths_in(own).map(path => "<path d=\"{path}\"/>").join("")
  expect symbol.ends_with("\">{paths}</symbol>\n") and paths_in(symbol) == paths_in(own)
}

test on_screen {
  0, 10       => "0"
  6, 10       => "0"
  7, 10       => "0.01"
  -6, 10      => "0"
  -7, 10      => "-0.01"
  -3490, 7    => "-1.75"
  2100, 10    => "1.5"
  140_000, 10 => "100"
  1393, 10    => "1"
}

test "a length is the nearest hundredth, in the fewest digits" (steps: i32, size: LetterSize) {
  text = on_screen(steps, size)
  expect text.to_float() == (F64(steps) * F64(size) / 140.0).round() / 100.0
  expect text != "-0" and not text.ends_with(".") and not (text.has('.') and text.ends_with("0"))
}

test id_for {
  "a"        => "pen-a"
  "A"        => "pen-A"
  "&"        => "pen-_26_"
  "é, 2"     => "pen-_e9__2c_-2"
  "a b"      => "pen-a-b"
  "a-b"      => "pen-a_2d_b"
  "😀"       => "pen-_1f600_"
  "_26_"     => "pen-_5f_26_5f_"
  "\t\"<"    => "pen-_9__22__3c_"
  "/09:@AZ[" => "pen-_2f_09_3a__40_AZ_5b_"
  "`az\{"    => "pen-_60_az_7b_"
}

test "a name can be read back from its id, so no other name has that id" (name: Text) {
  var read = ""
  for at, part in id_for(name)[4..].split('_').list() {
    if at % 2 == 0 {
      read.add(part.replace("-", " "))
    } else {
      code = part.parse_digits(16) else panic("it's in hex")
      read.push_char(Char.of(u32(code)) else panic("it's a code point"))
    }
  }

  expect read == name
}
