// Writes a sample's label as the title that a screen reader says.
import unicode
import ./svg { points_in }

// XML has no way to write the other characters, and a reader would refuse a file that had one.
fn is_writable(letter: Char) -> Bool {
  letter is '\t' | '\n' | '\r' or (letter >= ' ' and letter is not '\u{fffe}' | '\u{ffff}')
}

pub fn writable(typed: Str) -> Text {
  var kept = ""
  for letter in typed.chars {
    if is_writable(letter) { kept.push_char(letter) }
  }

  kept
}

// What the files say for a label. It's empty if the label counts as none.
pub fn spoken(label: Str) -> Text {
  kept = writable(label)
  if kept.is_blank() { "" } else { unicode.trim(kept) }
}

// It's empty if the label counts as none.
pub fn title_element(label: Str) -> Text {
  claim points_in(result) == 0

  words = spoken(label)
  if words.is_empty() { "" } else { "<title>{escaped(words)}</title>" }
}

// Html's escaping won't do, since a comma would count as a point, and a break would split the line.
// With no quote, a label can't pass for an attribute with a program that only searches the text.
table reference(byte: u8) -> Str? {
  '&'  => "&amp;"
  '<'  => "&lt;"
  '>'  => "&gt;"
  '"'  => "&quot;"
  ','  => "&#44;"
  '\n' => "&#10;"
  '\r' => "&#13;"
  else => none
}

fn escaped(words: Str) -> Text {
  var bytes = List<u8>()
  for byte in words.bytes {
    if reference(byte) is some(written) { bytes.extend(written) } else { bytes.push(byte) }
  }

  bytes.utf8() else panic("only whole characters were replaced")
}
