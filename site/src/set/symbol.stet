// Writes a sample's line in the set's file.
import ../geometry/grid { steps_per_pixel }
import ../ink/hairlines { LetterSize }
import ../outline/labels { title_element }
import ../outline/svg { points_in }
import ../pen/stroke { baseline, letter_height }
import ../samples/pictures { Picture }

// A "-" or a "_" in the name is spelled out too, so that different names have different ids.
pub fn id_for(name: Str) -> Text {
  claim points_in(result) == 0

  var id = "pen-"
  for letter in name.chars {
    match letter {
      'a'..='z' | 'A'..='Z' | '0'..='9' => id.push_char(letter)
      ' ' => id.add("-")
      else => id.add("_{Int(letter).hex(1)}_")
    }
  }

  id
}

// The line has the id, the label, and the picture's box and paths, and no other points.
pub spec fn is_line_of(text: [u8], name: Str, label: Str, picture: Picture) -> Bool {
  text.starts_with("<symbol id=\"{id_for(name)}\" ")
    and text.contains(title_element(label))
    and text.contains(svg.view_box(picture.box))
    and (every path in picture.paths { text.contains("<path d=\"{path}\"/>") })
    and points_in(text) == picture.point_count
}

pub fn line(name: Str, label: Str, picture: Picture, size: LetterSize) -> Text {
  claim is_line_of(result, name, label, picture)

  box = picture.box
  rise = baseline * steps_per_pixel - box.top
  var text = "<symbol id=\"{id_for(name)}\" "
  text.add("viewBox=\"{box.left} {box.top} {box.width()} {box.height()}\"")
  prove text.contains(svg.view_box(box))
  text.add(" width=\"{on_screen(box.width(), size)}\" height=\"{on_screen(box.height(), size)}\"")
  text.add(" data-baseline=\"{on_screen(rise, size)}\">")
  prove points_in(text) == 0
  text.add(title_element(label))
  for at, path in picture.paths {
    invariant text.contains(title_element(label))
    invariant every done in picture.paths[..at] { text.contains("<path d=\"{done}\"/>") }
    invariant points_in(text) == picture.paths[..at].sum(it => points_in(it))

    text.add("<path d=\"{path}\"/>")
  }

  text.add("</symbol>\n")
  text
}

// A length on the sheet, in a screen's pixels. It's rounded to hundredths, with halves away from 0.
fn on_screen(steps: Int, size: LetterSize) -> Text {
  claim points_in(result) == 0

  hundredths = (steps.abs() * size + letter_height / 2) / letter_height
  sign = if steps < 0 and hundredths > 0 { "-" } else { "" }
  "{sign}{svg.exact_pixels(hundredths)}"
}
