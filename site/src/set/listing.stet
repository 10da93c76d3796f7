// The set as it's listed, and the file that it gives.
import ../ink/hairlines { LetterSize }
import ../outline/labels { title_element }
import ../outline/svg { path_data, points_in }
import ../samples/measures { Figures, Measures, Request }
import ../samples/sample { Sample }
import ../samples/tracing { Tracing }
import ./settings { Budget, Settings }
import ./symbol { id_for }

const opening = "<svg xmlns=\"http://www.w3.org/2000/svg\">\n"
const closing = "</svg>\n"

// A sample that has a stroke, and its place on the shelf. Its line is empty until its figures come.
pub type Row {
  pub readonly place: Size,
  pub readonly sample: Sample,
  pub readonly id: Text,
  pub readonly figures: Figures?,
  pub readonly line: Text,
  size: LetterSize,
}
  claim @id == id_for(@sample.shown_name())
  claim if @figures is some(figures) {
    figures == Figures(Request(@sample, @size))
      and @line == symbol.line(@sample.shown_name(), @sample.label, figures.picture, @size)
  }
  claim points_in(@line) == (@figures?.picture.point_count else 0)

pub fn Row.new(place: Size, sample: Sample, size: LetterSize, measures: Measures) -> Row {
  claim result.place == place and result.sample == sample and result.size == size

  (name, figures) = (sample.shown_name(), measures.figures_of(sample, size))
  line: Text = if figures is some(it) {
    symbol.line(name, sample.label, it.picture, size)
  } else {
    ""
  }

  Row { place, sample, id: id_for(name), figures, line, size }
}

pub fn Row.point_count(self) -> Int { @figures?.picture.point_count else 0 }
pub fn Row.has_hairline(self) -> Bool { (@figures?.hairline_count else 0) > 0 }

// What a row's claims come to: its line has its sample's label, and each of its strokes, at its
// present tolerance.
pub proof fn line_is_of_its_sample(row: Row, request: Request) {
  require row.figures is not none, request == Request(row.sample, row.size)
  claim if Figures(request) returns figures and Tracing.of(request.drawing) returns tracing {
    if symbol.line(row.sample.shown_name(), row.sample.label, figures.picture, row.size) returns _ {
      tracing.is_of(row.sample.drawing())
        and row.line.contains(title_element(row.sample.label))
        and every ink in tracing.inks {
          row.line.contains("<path d=\"{path_data(ink.outline)}\"/>")
        }
    }
  }
}

pub data Listing { rows: List<Row>, budget: Budget? }

pub fn Listing.new(shelf: [Sample], settings: Settings, measures: Measures) -> Listing {
  claim result.rows.map(row => row.sample) == shelf.filter(sample => sample.strokes.size > 0)
  claim every row in result.rows {
    shelf.get(row.place) == row.sample and row.size == settings.letter_size
  }

  claim result.budget == settings.budget

  var rows = List<Row>()
  for place, sample in shelf {
    if sample.strokes.size > 0 {
      rows.push(Row(place, sample, settings.letter_size, measures))
    }
  }

  Listing { rows, budget: settings.budget }
}

pub fn Listing.ticked(self) -> List<Row> { @rows.filter(row => row.sample.is_ticked) }

pub data Total { point_count: Int, byte_count: Int }

// There's none while nothing is ticked, or figures are still coming.
pub fn Listing.total(self) -> Total? {
  ticked = @ticked()
  if ticked.is_empty() or @rows.any(row => row.figures is none) { return none }

  Total {
    point_count: ticked.sum(row => row.point_count()),
    byte_count: opening.size + ticked.sum(row => row.line.size) + closing.size,
  }
}

// How many bytes the file is over its budget, if it's known to be.
pub fn Listing.excess(self) -> Int? {
  excess = (try @total()).byte_count - (try @budget)
  if excess > 0 { excess } else { none }
}

// The ids that more than one ticked sample has.
pub fn Listing.shared_ids(self) -> Set<Text> { repeated(@ticked().map(row => row.id)) }

fn repeated(ids: [Text]) -> Set<Text> {
  claim result.is_empty() == are_distinct(ids)

  var seen = Set<Text>(), again = Set<Text>()
  for at, id in ids {
    // Nothing has come again for as long as the ids so far are all different.
    invariant again.is_empty() == are_distinct(ids[..at])
    invariant every it: Text { seen.has(it) == ids[..at].has(it) }

    if seen.has(id) { again.add(id) } else { seen.add(id) }
  }

  again
}

spec fn are_distinct(ids: [Text]) -> Bool {
  every later in 0..ids.size {
    every earlier in 0..later { ids[earlier] != ids[later] }
  }
}

pub type Obstacle = nothing_ticked | measuring(done: Int, count: Int) | over(by: Int) | shared_name

// Why the set can't be downloaded.
pub fn Listing.obstacles(self) -> List<Obstacle> {
  var found = List<Obstacle>()
  if @ticked().is_empty() { found.push(:nothing_ticked) }
  if @rows.any(row => row.figures is none) {
    found.push(:measuring(@rows.count(row => row.figures is not none), @rows.size))
  }

  if @excess() is some(excess) { found.push(:over(excess)) }
  if not @shared_ids().is_empty() { found.push(:shared_name) }
  found
}

pub fn Listing.file(self) -> Text? {
  spec ticked = @rows.filter(row => row.sample.is_ticked)
  spec text = opening.bytes + ticked.flat_map(row => row.line.bytes) + closing.bytes

  // It's given just when all is ready, and has the ticked rows' lines, each under its own id.
  claim (result is not none)
    == (ticked.size > 0
      and (every row in @rows { row.figures is not none })
      and (if @budget is some(budget) { text.size <= budget })
      and are_distinct(ticked.map(row => row.id)))

  claim if result is some(file) { file.bytes == text }

  // She's never given a file that the app would refuse, or that isn't what the page said.
  claim if result is some(file) and @budget is some(budget) { file.size <= budget }
  claim if result is some(file) and @total() returns shown {
    shown?.byte_count == file.size and shown?.point_count == points_in(file)
  }

  proof sizes_add_up(ticked)
  if not @obstacles().is_empty() { return none }
  var file: Text = opening
  rows = @ticked()
  for at, row in rows {
    invariant file.bytes == opening.bytes + rows[..at].flat_map(it => it.line.bytes)
    invariant file.size == opening.size + rows[..at].sum(it => it.line.size)
    invariant points_in(file) == rows[..at].sum(it => it.point_count())

    file.add(row.line)
  }

  file.add(closing)
  file
}

proof fn sizes_add_up(rows: [Row]) {
  claim rows.flat_map(row => row.line.bytes).size == rows.sum(row => row.line.size)

  if rows.size > 0 { sizes_add_up(rows[..rows.size - 1]) }
}
