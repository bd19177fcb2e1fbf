// What the search finds for the request, and which of that is on show.
import extra/data_table { Query }
import ./bands { Band }
import ./editor
import ./filters
import ./listings { Listing }
import ./misses
import ./saving
import ./spectrum { Curve }

const rows_per_page = 5

const columns = [
  data_table.column("name", "Filter", cell_class: "wrap", also_shows: ["code"]),
  data_table.column("least_passed", "Passes", searchable: false),
  data_table.column("least_blocked", "Blocks", searchable: false),
  data_table.column("margin", "Weakest at", searchable: false),
  data_table.column("thickness", "Thickness", searchable: false),
  data_table.column("price", "Price", searchable: false),
]

// A row that's on the plot. Its place on the table's page gives it its color.
pub data Trace { key place: Int, listing: Listing, curve: Curve, has_mine: Bool }

pub type Outcome = no_bands | singles | pairs_only | contradiction(Band, Band) | nothing

pub table Shelf | label: Str {
  finalists     | "Finalists"
  catalog       | "Whole catalog"
}

pub var shelf = Shelf.finalists

// Pairs are always listed when no single filter will do. This asks for them at other times too.
pub var wants_pairs = false
var chosen_code: Text? = none
var query = Query { page_size: rows_per_page }

// The tilt is a value of its own, so that the curves are worked out again only when it changes.
live tilt = editor.asked.tilt
pub live stock = filters.Stock(saving.mine.after_catalog(), @tilt)

pub live finalists = listings.finalists(@stock.at(editor.asked.tilt), editor.asked)

pub live outcome = outcome_of(@finalists, editor.asked.bands)

pub live rows: List<Listing> = match @outcome {
  _ if @shelf == :catalog => listings.whole_stock(@stock.at(editor.asked.tilt), editor.asked)
  :singles if not @wants_pairs => @finalists.singles
  :singles | :pairs_only => @finalists.singles + @finalists.pairs
  :nothing => misses.nearest(@stock.at(editor.asked.tilt), editor.asked, rows_per_page)
  :no_bands | :contradiction(_, _) => []
}

pub live table =
  data_table.table(@rows, row => row.code, columns, @query, on.query: rearrange(value))

pub live traces = List.filled_by(@table.page.size, place => {
  listing = @table.page[place].record
  has_mine = listing.members.any(i => @stock.items[i].filter.is_mine())
  Trace { place, listing, curve: listings.curve_of(@stock.items, listing.members), has_mine }
})

// The first row stands in for a chosen one that isn't on this page.
pub live chosen = @traces.first_where(it => it.listing.code == @chosen_code) else @traces.first()

fn outcome_of(found: listings.Finalists, bands: [Band]) -> Outcome {
  if bands.is_empty() { return :no_bands }
  if not found.singles.is_empty() { return :singles }
  if not found.pairs.is_empty() { return :pairs_only }
  (passed, blocked) = misses.contradiction(bands) else return :nothing
  :contradiction(passed, blocked)
}

// The query starts over, so that a search of the catalog can't hide finalists.
pub fn show(shelf: Shelf) {
  if shelf == @shelf { return }
  @shelf = shelf
  @query = Query { page_size: rows_per_page }
}

// Opens the whole catalog at this filter's row. If it's open already, it keeps its order.
pub fn look_up(code: Str) {
  show(:catalog)
  @query.search = ""
  @chosen_code = code
  turn_to_chosen_row()
}

pub fn want_pairs(is_wanted: Bool) { @wants_pairs = is_wanted }

pub fn is_chosen(listing: Listing) -> Bool { @chosen?.listing.code == listing.code }

pub fn choose(listing: Listing) { @chosen_code = listing.code }

// If a sort or a search takes the chosen row off the page, it's no longer the one to follow. The
// table also calls this by itself, to leave a page that has gone, and that keeps the choice.
fn rearrange(query: Query) {
  has_page_gone = @query.page > @table.page_count
  @query = query
  if not has_page_gone and @chosen?.listing.code != @chosen_code { @chosen_code = none }
}

pub fn turn_to(page_number: Int) {
  @query.page = page_number
  @chosen_code = @chosen?.listing.code
}

// When the results change, the chosen row stays in sight for as long as it's one of them.
task follow_chosen_row {
  restart on @rows

  turn_to_chosen_row()
}

fn turn_to_chosen_row() {
  position = @table.matching_rows().find_where(row => row.code == @chosen_code) else 0
  @query.page = position / rows_per_page + 1
}
