import ../helpers { bar_named, points_in_file }
import ../samples/measures { Measured }
import ../samples/starters

fn measured(shelf: [Sample], size: LetterSize) -> Measures {
  var measures = Measures()
  for request in measures.missing(shelf, size) { measures.add(Measured(request)) }
  measures
}

fn listed(shelf: [Sample], settings: Settings = Settings {}) -> Listing {
  Listing(shelf, settings, measured(shelf, settings.letter_size))
}

test "a blank sample has no row, and the file is a line for each of the others" {
  listing = listed([Sample { name: "bar" }, bar_named("bar")])
  expect listing.rows.map(row => (Int(row.place), Int(row.line.size))) == [(1, 164)]
  expect listing.total() == Total { point_count: 4, byte_count: 212 }
  expect listing.file()
    == "<svg xmlns=\"http://www.w3.org/2000/svg\">\n{listing.rows[0].line}</svg>\n"
}

test "the starters' figures are at the set's x-height, whatever their own" {
  shelf = starters.samples().map(sample => Sample { ..sample, letter_size: 20 })
  listing = listed(shelf)
  expect listing.rows.map(row => row.point_count()) == [88, 200, 107, 107]
  expect listing.rows.map(row => Int(row.line.size)) == [1099, 2337, 1337, 1316]
  expect listing.rows.filter_map(row => row.figures?.hairline_count) == [7, 15, 4, 13]
  expect listing.total() == Total { point_count: 502, byte_count: 6137 }

  large = listed(shelf, settings: Settings { letter_size: 24 })
  expect large.total()?.byte_count == 6140 and not large.rows.any(row => row.has_hairline())
}

test "there's no total or file until every row has its figures" {
  var wide = Sample { ..bar_named("wide"), is_ticked: each(false, true) }
  wide.strokes[0].nib.width = 80
  listing = Listing([bar_named("a"), wide], Settings { budget: 1 }, measured([bar_named("b")], 10))
  expect listing.obstacles() == [:measuring(1, 2)]
  expect listing.total() is none and listing.file() is none
}

test "a drawing is measured once, whatever its name, label, tick or own x-height" {
  shelf = [
    bar_named("a"),
    Sample { ..bar_named("b"), label: "b", is_ticked: false, letter_size: 6 },
  ]
  expect Measures().missing(shelf, 10).size == 1
  var measures = measured(shelf[..1], 10)
  expect measures.missing(shelf, 10).is_empty() and measures.missing(shelf, 11).size == 1
  measures.keep_only(shelf, 11)
  expect measures.missing(shelf, 10).size == 1
}

// The first two are one name on a card, and so are the next two.
table Name | text: Str  | card: Str {
  plain    | "a"        | "a"
  padded   | " a "      | "a"
  empty    | ""         | "untitled"
  untitled | "untitled" | "untitled"
  comma    | "é, 2"     | "é, 2"
}

table Label | text: Str   | byte_count: Int {
  empty     | ""          | 0
  spaces    | "  "        | 0
  plain     | " tall bar" | 23
  awkward   | "é, <"      | 27
}

data Entry { name: Name, label: Label, is_ticked: Bool, is_blank: Bool }
type Entries = List<Entry> where it.size <= 5

test "a file is given just when it's within budget and no name is shared" (entries: Entries) {
  shelf = entries.map(entry => Sample {
    name: entry.name.text,
    label: entry.label.text,
    strokes: if entry.is_blank { [] } else { bar_named("").strokes },
    is_ticked: entry.is_ticked,
  })

  written = entries.filter(it => it.is_ticked and not it.is_blank)
  cards = written.map(it => it.name.card)
  size = 48 + written.sum(it => 157 + id_for(it.name.card).size + it.label.byte_count)
  spare = each(-1, 0, 1)
  listing = listed(shelf, settings: Settings { budget: size + spare })

  var expected = List<Obstacle>()
  if cards.is_empty() { expected.push(:nothing_ticked) }
  if not cards.is_empty() and spare < 0 { expected.push(:over(1)) }
  if Set.of(cards).size < cards.size { expected.push(:shared_name) }
  expect listing.obstacles() == expected and (listing.file() is none) == (expected.size > 0)

  if listing.file() is some(file) {
    expect file.size == size and points_in_file(file) == 4 * cards.size
    expect listing.total() == Total { point_count: 4 * cards.size, byte_count: size }
  }
}
