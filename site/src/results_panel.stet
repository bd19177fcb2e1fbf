// The table of results, under a sentence that sums them up.
import extra/data_table
import extra/data_table/pagination { Pagination }
import ./listings { Listing }
import ./results
import ./summary { Advice, Headline }
import ./weakest { Reading }
import ./words

pub view ResultsPanel() {
  <section class="panel results" aria-label="Results">
    <Headline/>
    <Advice/>
    if not results.rows.is_empty() { <Rows/><Pages table={results.table}/> }
  </section>
}

view Rows() {
  <data_table.Table table={results.table} label="Filters" class="in-pane">
    view row(index, row) {
      <data_table.TableRow
        table={results.table}
        index={index}
        row={row}
        cell={Cell}
        on.click={results.choose(row.record)}
      />
    }
  </data_table.Table>
}

// The table's own footer would let a page have more rows than the plot has colors.
view Pages(table: data_table.table<Listing>) {
  if table.page_count > 1 {
    <footer>
      <span class="hint" id="range">
        "Plotting {table.offset + 1}–{table.offset + table.page.size} of {table.total else 0}"
      </span>
      <Pagination
        page={table.page_number}
        page_count={table.page_count}
        on.change={results.turn_to(value)}
      />
    </footer>
  }
}

view Cell(listing: Listing, field: Text) {
  match field {
    "name" => <Name listing={listing}/>
    "least_passed" => if listing.least_passed is some(share) { {words.percent(share)} }
    "least_blocked" => if listing.least_blocked is some(density) { {words.od(density)} }
    "margin" => if listing.weakest is some(reading) { <Weakest reading={reading}/> }
    "thickness" => "{listing.thickness} mm"
    else => "${listing.price.with_commas()}"
  }
}

// A click anywhere in the row chooses it. This button lets the keyboard do the same.
view Name(listing: Listing) {
  place = results.traces.find_where(it => it.listing.code == listing.code) else return

  <button
    class="plain name trace-{place}"
    aria-label={listing.code}
    aria-pressed={results.is_chosen(listing)}
  >
    <span class="swatch"></span>
    <span class="lines">
      <strong>{listing.name}</strong>
      <small class="code">{listing.code}</small>
    </span>
  </button>
}

view Weakest(reading: Reading) {
  <div class="lines weakest">
    <span class.missed={not reading.is_met()}>
      if not reading.is_met() { "Fails at " }
      "{reading.wavelength} nm"
    </span>
    <small>"{words.measured(reading)}, needs {words.asked(reading.demand)}"</small>
  </div>
}
