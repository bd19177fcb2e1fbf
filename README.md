# Pass This, Block That

A catalog of 94 made-up optical filters, which you search by marking the light to keep and the light
to reject. If no single filter will do, it finds the stacked pairs that will. You can add your own
filters from files, too. It's a page with no server, written in Stet. Stet's pages are experimental,
and this one has been tried only in Chromium.

    stet run --watch    # serves the page, and prints its address
    stet test           # runs the tests, some of them in Chromium
    stet prove          # proves the claims
    stet release        # writes the site to site/dist

## What must hold

- A row names every band that it fails, once, and none that it meets.
- A slide that's called off leaves no trace.
- The CSV is exactly the curve that was tested for the chosen row, at the current tilt and uncut.
- Your filter gets no credit for what wasn't measured, and no point of its file within a band is
  overlooked, at any tilt.
- A pair with your filter is offered once, and only if neither member passes alone and both fit.
- A saved filter goes only when you remove it or undo adding it, whatever another tab does.
- A number that you type is taken as you typed it, or refused with its reason.
- Once a slide or a drag ends, the results and the link are for the numbers that the fields show.
- A band keeps the edges that you typed, through Undo, Redo, a link and a reload.
- A search whose edges are all whole has the same answers and the same link as it had before edges
  could have tenths.

## Using it

- **Mark bands.** Drag across the upper plot for light to pass, and across the lower, logarithmic
  one for light to block. The pointer's height says how much. Drag a band, its edges or its limit to
  change it, or type its numbers. Escape calls off a drag, and Undo takes back any change.
- **Set the mount's** diameter, depth and tilt. A tilt shifts coated filters toward the blue.
  Escape calls off a slide of Tilt, which then stays put until the pointer lifts. Undo and Redo end
  a slide in the same way, as they do a drag. The table goes back to its page and its chosen row.
- **Compare the finalists.** The five on the table's page are overlaid on the plot, each with a ring
  at its weakest wavelength. Choose one for its worst value in each band, the tilts at which it
  works, and its curve as CSV. Passes and Blocks are the worst values in any band of that kind. Under
  each is its wavelength, the shortest if tied.
- **If nothing will do,** the page shows where the nearest misses fail, and any mount that would help.
- **See all that a row fails.** Under "Fails at", a near miss or a row of the whole catalog has an
  "Also at" line for each other band that it fails. That gives the band's worst wavelength, the
  shortest if tied. The largest miss in OD comes first, and then the shortest wavelength. Bands that
  overlap have a line each, even if those read the same.
- **On a phone,** or wherever the page is one column, the headline's sentence is repeated directly
  under the plot. Nothing moves under a finger when it changes, and a screen reader hears it once.
  If the results have shrunk, the page gets shorter only when the finger lifts.
- **To keep or share a search,** copy its address. That follows a change at once, or within 0.3 s if
  several come quickly.

## Typing a number

- **In a band or the mount,** it's entered when you press Enter, leave the field, or begin a slide or
  a drag, by mouse or by finger. That's a step of its own, which stays if the drag is called off.
  Typing during a slide or a drag ends that where it is.
- **A refusal** gives its reason at the foot of the window, until you dismiss it or type in that field
  again. After Enter the entry stays, to be mended. Otherwise the field goes back to what's searched.
- **A comma** is refused in every number field, even in 1,250. So is any other stray character. Only a
  browser whose language writes decimals with a comma, and isn't English, takes one for a point.
- The arrow keys step from what you've typed, unless that would be refused.
- **Ctrl+Z and Ctrl+Shift+Z** do what Undo and Redo do, in any field of a band or the mount. But while
  the field has typing that you haven't entered, Ctrl+Z takes back all of that, and nothing else. In
  the form and the catalog's search it takes back only typing, and none from before you last typed in
  a band or the mount.

## A band's edges

- **Type either edge** to a tenth of a nanometer, from 350 to 1100. Anything finer or out of range is
  refused with its reason, and the search stays as it was. An edge that's typed past the other takes
  the band along. The arrow keys move an edge by a nanometer.
- The fields, the datasheet, the advice and the link give an edge as you typed it, but a whole one has
  no ".0". The plot draws a band at its exact edges.
- **A drag** marks a band with whole edges. It moves a band or an edge by whole nanometers and keeps
  its tenths, unless it stops at 350 or 1100. A band that's moved keeps its width.
- Curves are tabulated at whole nanometers, so those are what the figures, the rings and the CSV give.

**Which wavelengths test an edge that's between two?** The owner has accepted this, with its limit.

- *A band is tested from the whole nanometer at or below its first edge to the one at or above its
  last.* So 632.8 alone is tested at 632 and 633, and 526.5–537.2 from 526 to 538. The nanometers
  inside a band aren't enough: there may be none, and they'd overlook a point of your file at 526.5.
  Rounding to the nearest would give a file that ends at 800 credit for a band that ends at 800.4.
- **The limit:** a figure or a ring may be up to 0.9 nm outside its band, and a filter with a steep
  edge may fail there though it would do on the bench.
- So a pass band and a block band that don't quite overlap contradict each other if they're tested at
  the same nanometer. The advice then names that nanometer, and doesn't say that they overlap.

## Your own filters

**Adding.** Under "My filters", choose a file. Give the filter's name, diameter, thickness, price and
make, the file's unit, and the OD up to which you trust it. The curve shows before you add it.

- The name is the filter's code. It has 1 to 24 characters and no "+", and can't be another
  filter's code, ignoring case.
- The file is taken at 0°, and a tilt shifts its wavelengths as for that make.
- Anything darker than the trusted OD counts as that, and so does a transmission from 0 down to -10%.
- You can have ten. Adding or removing one is a step to undo. They're kept in this browser through
  a reload, Clear and the examples, and the page says so if they can't be saved. A link doesn't
  carry them, and copying one says so.
- Press a filter's name to see how it did. That opens the whole catalog, with no search text and its
  row chosen, focused and in view. An open catalog keeps its order. It isn't a step to undo.

**The file.** Blank lines are skipped, and so are leading lines that don't begin with a digit after
any spaces. Every other line is two numbers, nanometers and value, separated by a comma, a semicolon,
tabs or spaces. Exponents are allowed. Wavelengths rise or fall throughout, at any spacing, and may
go beyond the plot. Over 100% counts as 100%, and densities round down to four decimals.

A file is refused at its first line that's malformed, repeats a wavelength, is out of order, is over
110% in any unit, or is under -10 in Percent or -0.1 in Fraction. So is one with under 2 or over
10,000 points, or none within 350–1100 nm. Filters that are already saved aren't checked again.

**Testing.** Nothing is interpolated or averaged. At each whole nanometer, after the shift, these
points count: the nearest at or below it, the nearest at or above it, and all within 0.5 nm,
inclusive. A block band is tested on the brightest of them, and a pass band on the darkest.

A wavelength is *not measured* if it's beyond the shifted file's ends, or strictly between
neighboring points that are over 10 nm apart in the file. There the filter counts as OD 0 in a block
band, and OD 12 in a pass band. So a partner can block there, but nothing can pass.

**Results.** Your filters follow the catalog's, in the order added, and are marked "Mine". Every rule
for the catalog applies to them. A figure is marked "not measured" if a member isn't measured at its
wavelength. The plot shows the brightest and the darkest where they differ, and marks the chosen
row's unmeasured stretches. A row with a filter of yours has both in its CSV.

**The limits:** a leak that the file never sampled can't be seen, so a filter may pass here and leak
on the bench. And a coarse file makes an edge look worse than it is, since each wavelength between
two points is judged by the worse of them.

**Check the preview before you add a filter,** since the page can't tell every bad file. These are
all taken, and may get credit for blocking light that the filter passes:

- Some files in the wrong unit, such as fractions added as Percent, or decibels that never go under -10.
- A last line that's cut short, as when `800,0.92` becomes `800,0`.
- A missing reading that's written as a possible value, such as 0, or -1 in Percent.

**Choices that the owner has accepted:**

- The form starts at 25 mm and Hard coating. Thickness and trust go in tenths, and anything finer is
  refused and not rounded. Spaces around a name are dropped.
- A line may have spaces around its comma or semicolon. A third column, a decimal comma, quotes or a
  closing remark make it malformed. Lines are numbered as in an editor, with those that are skipped.
- A first line such as `+400,1` is a heading.
- Two of your filters add their trusted densities, and densities round down.
- One damaged saved filter keeps all from loading.
- A filter can't be edited. To change anything, even its trusted OD, remove it and add its file again.
- A file may be in UTF-8 or in Excel's UTF-16, and its heading in any encoding such as Latin-1.

**Saving, and several tabs:**

- All of a browser's tabs have the same saved filters. When one changes them, the others forget their
  steps to undo, which would erase that change.
- If saving fails, that tab keeps its change until you reload, on top of whatever other tabs save. So
  an unsaved filter is still searched, after the saved ones. The tab tries again when you next change
  your filters there.
- If another tab saves a filter of the same name, or so many that an unsaved one would be the
  eleventh, the unsaved one goes. "My filters" says so until you next add or remove one.
- **The limit:** a browser has no lock on its storage, so if two tabs save within a few milliseconds
  of each other, one change may be lost.

## Where the brief was open

The owner has accepted the choices about near misses and ties, and settled these four:

- *A near miss* has to half meet only one block band. Of 200 failing searches, 33 have no near miss,
  and 90 would have none if every block band had to be half met.
- *A link* has no end mark, since the page shows every band that it searched. **The limit:** a link
  that's cut short may read as an easier search, as when `block-527-537-10.0` becomes
  `block-527-537-1`.
- *"Weakest at"* sorts by the room to spare, and not by the wavelength that it shows.
- *Five curves* at a time are enough on the plot.

The other choices are these:

- *Tabulated* means at each whole nanometer from 350 to 1100. A curve comes from a formula, which is
  shifted for the tilt and then tabulated, so the table that's tested is the one that's drawn. Your
  own filters are tabulated as described above.
- *To fit the mount,* a filter has its diameter and is no thicker than its depth. A pair's
  thicknesses are added. A single filter has to fit too.
- *Pairs* are always tried. When a single filter will do, a switch lists them as well. Two of the
  same filter count as a pair.
- *The weakest wavelength* is the one with the least optical density (OD) to spare, as a share of
  its band's limit. For a curve that fails, it's the one that misses by the most OD. A tie goes to
  the shortest.
- *The physics is simple.* A pair's densities add. Reflections between filters, polarization and the
  longer path through tilted glass are left out.

## Near misses

When nothing meets every band, and no two bands contradict each other, the table lists near misses.

- A near miss fits the mount. Throughout every pass band, it gives at least half the percentage
  asked. If there are block bands, it gives at least half the OD asked throughout one or more of them.
- Its *shortfall* is the sum of each band's worst miss, in OD, to four decimal places. A band that's
  met adds nothing. Giving 45% for 90% adds about 0.30.
- A pair's shortfall must be at least OD 0.1 less than each member's alone, whether or not that
  member is a near miss itself.
- Five at most are listed, least shortfall first, with ties going to the cheaper. How many bands
  fail doesn't count.
- If there's none, there are no rows, and the advice begins "Nothing comes close."

**The rule's limit:** closeness is a matter of judgment, and only one block band has to be half met.
So a near miss, even the first, may let nearly all the light through in another. Its row names that
band, as it does every band that it fails.

## Other limits

- A file of about 550 MB gets only "Something went wrong."
- At 320 px, a ring's label can stick out of the page.
- A context menu may not call off a drag on the plot.
- The number of bands has no limit, and a hundred wide ones take seconds.
- A wavelength such as 1e300 is written out in full under the preview.

## The rules

The proofs cover the search, from a request and the filters' curves to the rows and the advice. What
comes before and after is only tested: reading what you type or load, making the catalog's curves,
handing all that to the search, and showing its answers. No proof rules out a panic.

The claims take their terms from rules.stet, which has its own table of limits and calls none of the
page's code. Some claims do share `Source.curve`, `Curve.is_measured_at` or `percent_of` with the
code, so they'd miss a slip in those.

### Proved, for any curves, bands and mount

In all that follows:

- A filter may be one of yours. At each wavelength, a block band goes by the brightest that it may
  be, and a pass band by the darkest. For a filter in the catalog, those are the same.
- A *density* is an OD, already rounded down to four decimals. So a file's 79.99% meets 80%.
- "In a band" means at the whole nanometers where it's tested, even one that's just outside its edge.

**A band's edges:**

- A band is tested from the whole nanometer at or below its first edge to the one at or above its
  last. So one with whole edges is tested between just those.
- An edge that you set is kept exactly. The other stays put unless you pass it, and then the band
  keeps its width or ends at 350 or 1100.
- A band that you drag keeps its width. It moves as far as the pointer, in whole nanometers, or ends
  at 350 or 1100.

That a band goes to 350 or 1100 only when it runs out of room is only tested. So are dragging one
edge, and keeping your edges through Undo, Redo, a link and a reload.

**Your filter's curve,** for any points and any shift:

- The curve follows the rules under "Testing" above: which points count, which wavelengths are not
  measured, and that those count as OD 0 for blocking and OD 12 for passing.
- No point between a band's exact edges is overlooked. After the shift, the filter is tested somewhere
  in that band on the point's density or a worse one.
- Alone, your filter meets a band only if it's measured at every whole nanometer in it. That the
  tenths between those are measured too is only tested.
- A pair is measured at a wavelength exactly when both members are.
- You never have over ten filters, or two with one name. That a name can't be a code from the catalog
  is only tested.

Reading the points from a file, and the size of the shift for a make and a tilt, are only tested.

**Putting one tab's changes on top of another's:**

- A saved filter stays unless that very filter was removed, and none that was removed comes back.
- A filter that was added is kept, or is named as lost.

It's only tested that a filter is lost just for its name or as an eleventh, and that the page does
this before every save.

**Finalists,** before you sort the table or turn its pages:

- A single filter is listed exactly when it fits the mount and is within each band's limit at every
  wavelength at which that band is tested. With no bands, nothing is listed.
- A pair is listed exactly when both members fit the mount together, neither passes alone, and their
  summed densities meet every band in the same way.
- Each filter is listed once, and so is each pair, whatever its order. Both lists have the cheapest
  first.

**Every row,** whether it's a finalist, a near miss or in the whole catalog:

- Passes is taken at the darkest point of the row's own curve in any pass band, and Blocks at the
  brightest in any block band, each at the shortest wavelength if tied. Turning that density into a
  percentage is only tested.
- Its ring is at its largest miss. If it misses nothing, the ring is where it has the least to spare,
  as a share of the band's limit, to a millionth. A tie goes to the shortest wavelength.
- "Fails at" and "Also at" name each band that it fails once, at that band's worst wavelength, and
  none that it meets. The largest miss in OD comes first, and ties go to the shortest wavelength.
- Its code is its members' codes, its thickness and price are their totals, and it's said to fit
  exactly when it does.

**Near misses:**

- Each passes at least half the percentage asked, throughout every pass band.
- Each is a near miss as defined above, so it fits the mount. It's listed once, and its weakest
  wavelength is one at which it fails.
- They're in order of shortfall, which is the sum of each band's worst miss, and then of price. One
  is left out only when the list is full of others that are at least as good. That five fill it is
  only tested.

**Advice:**

- A suggested mount has a finalist, and no shallower mount of its diameter has one. A diameter is
  suggested once if any depth up to 20 mm would do.
- A contradiction is found exactly when two bands are tested at the same nanometer and no density
  suits both, and it names two such bands. Nothing could then pass the search, though a real filter
  might do if they don't overlap. Whether the advice says that they overlap is only tested.
- The working tilts are exactly the whole degrees from 0 to 45 at which the filter or the pair meets
  every band.

**The stock,** which is the filters to search with their curves at one tilt, has every filter that it
was given. That it's given all of yours, with the sizes and prices that you typed, is only tested.

### Checked at run time

The page keeps its stock until the tilt or your filters change. Each search checks that the stock has
the right tilt, and panics if it hasn't. That the stock keeps up with your filters is only tested.

If any saved filter is unreadable or out of range, the page says so and loads none. Damage that leaves
a plausible number isn't noticed.

### Only tested

- The catalog's curves, and turning a density into a percentage. A test makes all 94 at every tilt.
- Their shift. At every tilt, each edge in the catalog has to be within 1 nm of where Snell's law
  puts it.
- Which list and which advice the page shows, and what it passes to the proved functions.
- A row's name, how figures are rounded, and how working tilts are written as ranges.
- The order of rows that tie.
- The CSV. Each of its lines is read against the model, for finalists, near misses and rows of the
  catalog, at three tilts.
- That a drag or a slide that's called off leaves no trace, by mouse and by finger.
- Reading a file, with its units, rounding and refusals, and the form's own refusals.
- Saving your filters and undoing. Two tabs take drawn steps, with full storage and missed saves, and
  may lose no saved filter. Chromium has room for ten files of 10,000 points.
- The "Mine" and "not measured" marks, the hatching and the preview.
- That pressing a filter's name brings its row into view, and that an edge fits its field.
- The sentence under the plot. The tests read its markup, and no screen reader has been tried.
- Reading what you type. Each kind of field is given a number with a stray key at each place in it,
  and is typed in before and during each kind of slide and drag. Touch is only emulated.
- That the undo keys do what the buttons do, in each kind of field.
- Links, and all that's drawn, sorted by column, dragged or typed.

A slow model, which multiplies transmissions, has to give the same finalists for the six examples,
and for drawn requests that a filter or a pair only just meets or misses: by 1%, by OD 0.1, by 0.1 mm
of depth, or by OD 0.0001 at one wavelength. Most of their edges have tenths. The page is also opened
and tilted for such requests over the catalog, and its count and first 15 rows are read against the
model. Another model gives the near misses for stricter versions of the examples. For three failing
searches, the lines that name failed bands are read against the model too. The model also tabulates
drawn files by the ticket's words, at any spacing and tilt, and has to give the same curves,
finalists and near misses with your filters in the stock.

## The code

It's all in site/src.

| Part | Files |
|-|-|
| The words that claims use | rules |
| The proved code | spectrum, scans, bands, weakest, search, listings, closeness, misses, tolerance |
| The filters | optics, filters, catalog, drawer |
| Other plain functions | request, examples, scan_files, entries, numbers, fields, drags, scales, runs, hues, links, words |
| The state | editor, results, address, zoom |
| The views | app, plot, pane, gate, datasheet, summary, marks, entry_form, number_input, request_field, and the four panels |

The page uses Stet's look, data table, undo, tabs, range slider, shortcuts, toasts, tooltips, icons
and file button. It leaves out extra/zoomable, since a drag here marks a band and only the wavelengths
zoom; extra/panes, since the page scrolls and doesn't fill the window; the data table's footer, which
would allow more rows than the plot has colors; the uploads' queue and drop zone, since one file is
chosen at a time and nothing is sent; and the dialog, so that a filter can be removed to make room
while the form is open. A number's refusal isn't a toast, since it has to go once the entry is mended.
Nor are the number fields the browser's own, which drop a comma without a word.
