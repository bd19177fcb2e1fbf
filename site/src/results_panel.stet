// The table of results, under a sentence that sums them up.
import extra/data_table
import extra/data_table/pagination { Pagination }
import ./listings { Finalists, Listing }
import ./results
import ./weakest { Reading }
import ./words

pub view ResultsPanel() {
  <section class="panel results" aria-label="Results">
    <h2 id="summary" aria-live="polite">{summary(results.finalists)}</h2>
    <data_table.Table table={results.table} label="Filters" class="in-pane">
      view row(index, row) {
        <data_table.TableRow
          table={results.table}
          index={index}
          row={row}
          cell={Cell}
          on.click={results.choose(row.record)}
        />
      }
    </data_table.Table>
    <Pages table={results.table}/>
  </section>
}

// The table's own footer would let a page have more rows than the plot has colors.
view Pages(table: data_table.table<Listing>) {
  if table.page_count > 1 {
    <footer>
      <span class="hint" id="range">
        "Plotting {table.offset + 1}–{table.offset + table.page.size} of {table.total else 0}"
      </span>
      <Pagination
        page={table.page_number}
        page_count={table.page_count}
        on.change={results.turn_to(value)}
      />
    </footer>
  }
}

fn summary(finalists: Finalists) -> Text {
  singles = finalists.singles.size.with_noun("single filter meets", "single filters meet")
  pairs = finalists.pairs.size.with_noun("stacked pair meets", "stacked pairs meet")
  if not finalists.singles.is_empty() { return "{singles} every band" }
  if not finalists.pairs.is_empty() { return "No single filter will do, but {pairs} every band" }
  "Nothing that fits the mount meets every band"
}

view Cell(listing: Listing, field: Text) {
  match field {
    "name" => <Name listing={listing}/>
    "least_passed" => if listing.least_passed is some(share) { {words.percent(share)} }
    "least_blocked" => if listing.least_blocked is some(density) { {words.od(density)} }
    "margin" => if listing.weakest is some(reading) { <Weakest reading={reading}/> }
    "thickness" => "{listing.thickness} mm"
    else => "${listing.price.with_commas()}"
  }
}

// A click anywhere in the row chooses it. This button lets the keyboard do the same.
view Name(listing: Listing) {
  place = results.traces.find_where(it => it.listing.code == listing.code) else return

  <button
    class="plain name trace-{place}"
    aria-label={listing.code}
    aria-pressed={results.is_chosen(listing)}
  >
    <span class="swatch"></span>
    <span class="lines">
      <strong>{listing.name}</strong>
      <small class="code">{listing.code}</small>
    </span>
  </button>
}

view Weakest(reading: Reading) {
  <div class="lines weakest">
    <span>"{reading.wavelength} nm"</span>
    <small>"{words.measured(reading)}, needs {words.asked(reading.demand)}"</small>
  </div>
}
