import ./reader { title_in }

test title_element {
  "tall bar"                  => "<title>tall bar</title>"
  "  tall  bar "              => "<title>tall  bar</title>"
  "\u{a0}\ta\u{3000}"         => "<title>a</title>"
  ""                          => ""
  "   "                       => ""
  " \u{a0}\u{200b}"           => ""
  "a & <b>, c"                => "<title>a &amp; &lt;b&gt;&#44; c</title>"
  "&amp;"                     => "<title>&amp;amp;</title>"
  "\"é\" '😀'"                => "<title>&quot;é&quot; '😀'</title>"
  "a viewBox=\""              => "<title>a viewBox=&quot;</title>"
  "a\tb\r\nc"                 => "<title>a\tb&#13;&#10;c</title>"
  "\u{1} a\u{b}\u{0}b"        => "<title>ab</title>"
  "\u{1f} \u{ffff}"           => ""
  "\u{fffd}\u{fffe}\u{10000}" => "<title>\u{fffd}\u{10000}</title>"
}

const pieces: List<Text> = [
  "a", " ", "&", "<", ">", ",", ";", "#", "\"", "'", "\t", "\n", "\r", "é", "😀", "]]>", "&amp;",
  "&#44;", "</title>", "<!--", "<![CDATA[",
]

test "a reader gets back a label that's full of markup, from one line with no comma" (
  picks: List<u8>,
) {
  label = "({picks.map(pick => pieces[Int(pick) % pieces.size]).join("")})"
  element = title_element(" {label}  ")
  expect title_in(element) == label
  expect not element.bytes.any(byte => byte is ',' | '\n' | '\r')
}

test "any text gives a title that can be read, which is what the field keeps of it" (typed: Text) {
  kept = writable(typed)
  expect title_in(title_element(typed)) == if kept.is_blank() { none } else { unicode.trim(kept) }
}
