// Writes a sample's label as the title that a screen reader says.
import unicode
import ./svg { points_in }

// XML has no way to write the other characters, and a reader would refuse a file that had one.
fn is_writable(letter: Char) -> Bool {
  letter is '\t' | '\n' | '\r' or (letter >= ' ' and letter is not '\u{fffe}' | '\u{ffff}')
}

pub fn writable(typed: Str) -> Text {
  var kept = ""
  for letter in typed.chars {
    if is_writable(letter) { kept.push_char(letter) }
  }

  kept
}

// What the files say for a label. It's empty if the label counts as none.
pub fn spoken(label: Str) -> Text {
  kept = writable(label)
  if kept.is_blank() { "" } else { unicode.trim(kept) }
}

// What XML makes of the text between two tags. It's none if that might be taken for markup, or has
// a return, which XML would change.
spec fn as_read(source: [u8]) -> List<u8>? {
  decreases source.size

  first = source.first() else return []
  if first is '<' | '>' | '\r' { return none }
  if first != '&' { return [first] + try as_read(source[1..]) }
  if source.starts_with("&amp;") { return "&".bytes + try as_read(source[5..]) }
  if source.starts_with("&lt;") { return "<".bytes + try as_read(source[4..]) }
  if source.starts_with("&gt;") { return ">".bytes + try as_read(source[4..]) }
  if source.starts_with("&quot;") { return "\"".bytes + try as_read(source[6..]) }
  if source.starts_with("&#10;") { return "\n".bytes + try as_read(source[5..]) }
  if source.starts_with("&#13;") { return "\r".bytes + try as_read(source[5..]) }
  if source.starts_with("&#44;") { return ",".bytes + try as_read(source[5..]) }
  none
}

pub fn title_element(label: Str) -> Text {
  claim result.is_empty() == spoken(label).is_empty()
  claim result.is_empty() or any source: List<u8> {
    result == "<title>".bytes + source + "</title>".bytes and as_read(source) == spoken(label).bytes
  }

  // No label can add to the count of points, or split its line.
  claim points_in(result) == 0 and not result.bytes.has('\n')

  words = spoken(label)
  if words.is_empty() { "" } else { "<title>{escaped(words)}</title>" }
}

// Html's escaping won't do, since a comma would count as a point, and a break would split the line.
// With no quote, a label can't pass for an attribute with a program that only searches the text.
table reference(byte: u8) -> Str? {
  '&'  => "&amp;"
  '<'  => "&lt;"
  '>'  => "&gt;"
  '"'  => "&quot;"
  ','  => "&#44;"
  '\n' => "&#10;"
  '\r' => "&#13;"
  else => none
}

spec fn written(byte: u8) -> List<u8> {
  if reference(byte) is some(text) { text.bytes } else { [byte] }
}

fn escaped(words: Str) -> Text {
  claim as_read(result) == words.bytes
  claim points_in(result) == 0 and not result.bytes.has('\n')

  var bytes = List<u8>()
  for at, byte in words.bytes {
    invariant bytes == words.bytes[..at].flat_map(written)
    invariant points_in(bytes) == 0 and not bytes.has('\n')

    if reference(byte) is some(text) { bytes.extend(text) } else { bytes.push(byte) }
  }

  proof reads_back(words.bytes)
  bytes.utf8() else panic("only whole characters were replaced")
}

proof fn reads_back(words: [u8]) {
  claim as_read(words.flat_map(written)) == words

  if words.size > 0 { reads_back(words[1..]) }
}
