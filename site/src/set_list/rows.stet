// The set's table, with a row for each sample that has a stroke.
import fields
import extra/data_table
import ../set/listing { Listing }
import ../studio
import ./state

data Cells {
  place: Int,
  is_ticked: Bool,
  name: Text,
  shares_name: Bool,
  points: Int?,
  bytes: Int?,
  hairlines: Int?,
}

Cells is fields.Fields

fn cells_of(listing: Listing) -> List<Cells> {
  shared = listing.shared_ids()
  listing.rows.map(row => Cells {
    place: row.place,
    is_ticked: row.sample.is_ticked,
    name: row.sample.shown_name(),
    shares_name: row.sample.is_ticked and shared.has(row.id),
    points: row.figures?.picture.point_count,
    bytes: if row.figures is none { none } else { row.line.size },
    hairlines: row.figures?.hairline_count,
  })
}

pub view Rows(on.open: Size) {
  live columns = [
    ("name", "Name"), ("points", "Points"), ("bytes", "Bytes"), ("hairlines", "Hairlines"),
  ].map(((field, label)) => data_table.column(field, label, sortable: false))
  live table =
    data_table.table(cells_of(state.listing), row => "{row.place}", @columns, is_paged: false)

  <data_table.Table
    table={@table}
    label="Samples in the set"
    empty="No sample has a stroke yet."
    cards={false}
    class="set-rows"
  >
    view cell(row, field) {
      match field {
        "name" => <Name row={row} on.open={on.open(Size(row.place))}/>
        "points" => <Figure count={row.points}/>
        "bytes" => <Figure count={row.bytes}/>
        else => <Figure count={row.hairlines} class.has-hairlines={(row.hairlines else 0) > 0}/>
      }
    }
  </data_table.Table>
}

view Name(row: Cells, on.open) {
  <div class="set-name" data-place={row.place}>
    <label>
      <input
        type="checkbox"
        aria-label="Include {row.name}"
        checked={row.is_ticked}
        on.change={studio.apply_to_shelf(samples => samples[row.place].is_ticked = checked)}
      />
    </label>
    <button class="link" on.click={on.open()}>{row.name}</button>
    if row.shares_name { <span class="badge danger">"Same name"</span> }
  </div>
}

view Figure(count: Int?, ...span) {<span ...>{count?.with_commas() else "…"}</span>}
