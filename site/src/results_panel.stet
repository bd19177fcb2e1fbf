// The table of results, under a sentence that sums them up.
import extra/data_table
import extra/data_table/pagination { Pagination }
import widgets/tabs
import ./listings { Listing }
import ./marks { Mine, NotMeasured }
import ./results { Shelf, Trace }
import ./spectrum { Curve, Wavelength }
import ./summary { Advice, Headline }
import ./weakest { Reading }
import ./words

pub view ResultsPanel() {
  <section class="panel results" aria-label="Results">
    <header>
      <Headline/>
      <tabs.Tabs
        id="shelves"
        aria-label="What to list"
        items={Shelf.all}
        selected={results.shelf}
        on.select={results.show(value)}
      >
        view label(shelf) {
          has_only_misses = shelf == :finalists and results.outcome == :nothing
          if has_only_misses { "Near misses" } else { "{shelf.label}" }
        }
      </tabs.Tabs>
    </header>
    <tabs.Panel id="shelves" class="shelf">
      match results.shelf {
        :finalists => <Advice/>
        :catalog => <data_table.Search table={results.table} label="Search by name or code"/>
      }
      if not results.rows.is_empty() {
        <data_table.Table table={results.table} label="Filters" row={Row}/>
        <Pages table={results.table}/>
      }
    </tabs.Panel>
  </section>
}

// Takes the person to a filter's row in the whole catalog, which may be far from where they are.
pub fn go_to(code: Str) {
  results.look_up(code)
  Window.focus("chosen-name")
  Window.scroll_into_view("chosen-row")
}

view Row(index: Size, row: data_table.Row<Listing>) {
  <data_table.TableRow
    table={results.table}
    index={index}
    row={row}
    cell={Cell}
    id={if results.is_chosen(row.record) { "chosen-row" } else { none }}
  />
}

// The table's own footer would let a page have more rows than the plot has colors.
view Pages(table: data_table.table<Listing>) {
  if table.page_count > 1 {
    <footer>
      <span class="hint" id="range">
        "Plotting {table.offset + 1}–{table.offset + table.page.size} of {table.total else 0}"
      </span>
      <Pagination
        page={table.page_number}
        page_count={table.page_count}
        on.change={results.turn_to(value)}
      />
    </footer>
  }
}

view Cell(listing: Listing, field: Text) {
  trace = results.traces.first_where(it => it.listing.code == listing.code) else return

  match field {
    "name" => <Name trace={trace}/>
    "least_passed" => if listing.least_passed is some(share) {
      <Figure text={words.percent(share)} at={listing.least_passed_at} curve={trace.curve}/>
    }
    "least_blocked" => if listing.least_blocked is some(density) {
      <Figure text={words.od(density)} at={listing.least_blocked_at} curve={trace.curve}/>
    }
    "margin" => if listing.weakest is some(reading) {
      <Weakest reading={reading} also_failed={listing.also_failed} curve={trace.curve}/>
    }
    "thickness" => "{listing.thickness} mm"
    else => "${listing.price.with_commas()}"
  }
}

// As a `row-link`, the button takes a click anywhere in its row.
view Name(trace: Trace) {
  listing = trace.listing

  <button
    id={if results.is_chosen(listing) { "chosen-name" } else { none }}
    class="plain row-link name trace-{trace.place}"
    aria-label={listing.code}
    aria-pressed={results.is_chosen(listing)}
    on.click={results.choose(listing)}
  >
    <span class="swatch"></span>
    <span class="lines" class.typed={trace.has_mine}>
      <strong>{listing.name}</strong>
      <small>
        <span class="code">{listing.code}</span>
        if trace.has_mine { " " <Mine/> }
        if listing.fit.problem is some(problem) {
          " · " <span class="missed misfit">{problem}</span>
        }
      </small>
    </span>
  </button>
}

view Figure(text: Text, at: Wavelength?, curve: Curve) {
  <div class="lines figure">
    <span>{text}</span>
    if at is some(wavelength) {
      <small>"at {wavelength} nm"<NotMeasured curve={curve} at={wavelength}/></small>
    }
  </div>
}

view Weakest(reading: Reading, also_failed: List<Reading>, curve: Curve) {
  <div class="lines weakest">
    <span class.missed={not reading.is_met()}>
      if not reading.is_met() { "Fails at " }
      "{reading.wavelength} nm"
    </span>
    <small>
      {words.against_limit(reading)}<NotMeasured curve={curve} at={reading.wavelength}/>
    </small>
    for i, other in also_failed key i {
      <small class="also">
        "Also at {other.wavelength} nm: "<span>{words.against_limit(other)}</span>
        <NotMeasured curve={curve} at={other.wavelength}/>
      </small>
    }
  </div>
}
