// Reads path data back as a stranger's program would, sharing no code with the writer.
import ../geometry/vector { Vector }

// Each segment is all of its Bézier points, in pixels, from its start to its end.
pub data Loop { segments: List<List<Vector>> = [], point_count: Int = 0 }

pub fn read_path(text: Str) -> List<Loop> {
  spaced = text.replace("l", ";").replace("q", ";").replace("c", ";").replace("M", "")
  spaced.split('z').list().filter(part => not part.is_empty()).map(part => read_loop(part))
}

fn read_loop(text: Str) -> Loop {
  commands = text.split(';').list()
  start = read_pair(commands[0])
  var found = Loop { point_count: 1 }, at = start
  for command in commands[1..] {
    points = [at] + command.words().list().map(pair => at + read_pair(pair))
    found.point_count += points.size - 1
    at = points[points.size - 1]
    found.segments.push(points)
  }

  found.segments.push([at, start])
  found
}

fn read_pair(text: Str) -> Vector {
  (x, some(y)) = text.cut(',') else panic("a point has two numbers")
  Vector { x: x.to_float() else panic("bad x"), y: y.to_float() else panic("bad y") } / 100.0
}

// The path data in an SVG file.
pub fn paths_in(file: Str) -> List<Text> {
  file.split_text(` d="`).list()[1..].map(rest => "{rest.cut('"').0}")
}

// The numbers in one of a file's attributes, which it has to have just once.
pub fn numbers_in(file: Str, attribute: Str) -> List<F64> {
  [_, rest] = file.split_text(" {attribute}=\"").list() else panic("there should be one")
  rest.cut('"').0.words().list().map(word => word.to_float() else panic("bad number"))
}

// Places all the way around, by de Casteljau's construction.
pub fn Loop.trace(self, steps: Int = 48) -> List<Vector> {
  var places = List<Vector>()
  for segment in @segments {
    count = if segment.size == 2 { 4 } else { steps }
    for step in 0..=count {
      var points = copy segment
      while points.size > 1 {
        for i in 1..points.size {
          points[i - 1] += (points[i] - points[i - 1]) * (F64(step) / F64(count))
        }

        points.truncate(points.size - 1)
      }

      places.push(points[0])
    }
  }

  places
}

// By the even-odd rule, which would leave a hole wherever an outline still overlapped itself.
pub fn is_filled(traces: [List<Vector>], place: Vector) -> Bool {
  var is_inside = false
  for trace in traces {
    for i in 1..trace.size {
      (a, b) = (trace[i - 1], trace[i])
      if (a.y > place.y) != (b.y > place.y)
          and place.x < a.x + (b.x - a.x) * (place.y - a.y) / (b.y - a.y) {
        is_inside = not is_inside
      }
    }
  }

  is_inside
}

pub fn distance(place: Vector, trace: [Vector]) -> F64 {
  var least = F64.infinity()
  for i in 1..trace.size {
    least = min(least, place.distance_to_line(trace[i - 1], trace[i]))
  }

  least
}

// How far the ink runs unbroken through a place, along a line in this direction. Each shape is the
// traces of one path.
pub fn run_of_ink(shapes: [List<List<Vector>>], place: Vector, direction: Vector) -> F64 {
  var spans = List<(F64, F64)>()
  for traces in shapes {
    var hits = List<F64>()
    for trace in traces {
      var before = direction.cross(trace[0] - place)
      for i in 1..trace.size {
        after = direction.cross(trace[i] - place)
        if (before > 0.0) != (after > 0.0) {
          (a, b) = (direction.dot(trace[i - 1] - place), direction.dot(trace[i] - place))
          hits.push((a * after - b * before) / (after - before))
        }

        before = after
      }
    }

    hits.sort_with((a, b) => a < b)
    for pair in hits.chunks(2) { spans.push((pair[0], pair[1])) }
  }

  var from = 0.0, to = 0.0
  while spans.first_where(((a, b)) => a <= to and from <= b and (a < from or to < b))
      is some((a, b)) {
    (from, to) = (min(from, a), max(to, b))
  }

  to - from
}

// What XML makes of the first title in a text. It panics where an XML parser would give up.
pub fn title_in(file: Str) -> Text? {
  (source, rest) = (try file.cut_text("<title>").1).cut('<')
  expect rest?.starts_with("/title>") == true and not source.contains("]]>")
  parts = source.replace("\r\n", "\n").replace("\r", "\n").split('&').list().map(part => "{part}")
  var title = copy parts[0]
  for part in parts[1..] {
    (name, some(after)) = part.cut(';') else panic("a reference ends with a semicolon")
    title.add("{referred_to(name)}{after}")
  }

  for code in title.chars.list().map(letter => Int(letter)) {
    expect code is 0x9 | 0xa | 0xd | 0x20..=0xd7ff | 0xe000..=0xfffd | 0x10000..=0x10ffff
  }

  title
}

fn referred_to(name: Str) -> Char {
  match name {
    "amp" => '&'
    "lt" => '<'
    "gt" => '>'
    "quot" => '"'
    else => {
      code = name.strip_prefix("#")?.parse_digits(10) else panic("an unknown reference")
      Char.of(u32(code)) else panic("it's a code point")
    }
  }
}
