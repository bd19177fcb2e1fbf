# Pass This, Block That

This page finds an optical filter for you. You mark the light to keep and the light to reject, and it
searches a catalog of 94 made-up filters, along with any that you add from files. If no single filter
will do, it finds the stacked pairs that will. It's written in Stet and has no server. Stet's pages
are experimental, and this one has been tried only in Chromium.

## An example

An engineer wants to see a diamond's faint red glow, and to shut out a green laser and its infrared
leak. Run `stet run --watch`, and open the address that it prints with this on the end:

    ?find=25_7.0_0_pass-650-735-80_block-527-537-6.0_block-1058-1070-4.0

That's the Diamond sensor search, which a bare address opens too. Its mount is 25 mm wide, 7.0 mm
deep and tilted by 0°. It has three *bands*. It asks to pass at least 80% from 650 to 735 nm, and to
block to OD 6 from 527 to 537 nm and to OD 4 from 1058 to 1070 nm. OD is optical density, and each
unit of it cuts the light to a tenth.

The page answers, "No single filter will do, but 18 stacked pairs meet every band". The first is
SP790-G25 + BP690-H25, and these are its worst values:

| | Pass 80% | Block OD 6 | Block OD 4 | Thickness | Price |
|-|-|-|-|-|-|
| SP790-G25 | 91.2% | **OD 0.04** | **OD 3.53** | 2.0 mm | $45 |
| BP690-H25 | 94.0% | OD 6.30 | **OD 2.51** | 3.5 mm | $310 |
| The pair | 85.8% | OD 6.34 | OD 6.05 | 5.5 mm | $355 |

Each of the two fails alone, where its figure is bold. Stacked, their densities add, so they meet
every band, and they still fit the mount. They lead because $355 is the lowest price of the 18. Now
remove the third band, and four single filters will do.

These are the other commands:

    stet test       # runs the tests, some of them in Chromium, in about 15 minutes
    stet prove      # proves the claims
    stet release    # writes the site to site/dist

The rest of this file gives the page's rules, and then [what's proved](#whats-proved). A rule that's
marked **Always** must hold whatever else changes.

## Searching

### Dragging and sliding

Drag across the upper plot to mark light to pass, and across the lower, logarithmic one to mark light
to block. The pointer's height says how much. Drag a band, its edges or its limit to change it. Then
set the mount's diameter and depth, and slide Tilt, which shifts coated filters toward the blue. Undo
takes back any change.

- A drag marks a band with whole edges. It moves a band or an edge by whole nanometers and keeps its
  tenths, unless it stops at 350 or 1100 nm. A band that's moved keeps its width.
- Escape calls off a drag or a slide, and so do Undo and Redo. Nothing then moves until the pointer
  lifts, and the table goes back to its page and its chosen row. **Always:** a slide that's called
  off leaves no trace.
- **Always:** once a slide or a drag ends, the results and the link are for the numbers that the
  fields show.
- Where the page is one column, as on a phone, the headline is repeated directly under the plot.
  Nothing moves under a finger when it changes, and a screen reader hears it once. If the results
  have shrunk, the page gets shorter only when the finger lifts.

### Typing a number

**Always:** a number that you type is taken as you typed it, or refused with its reason. Anything
that's out of range or too fine is refused, and never rounded.

| Number | From | To | In steps of |
|-|-|-|-|
| A band's edge | 350 nm | 1100 nm | 0.1 |
| The share to pass | 1% | 99% | 1 |
| The OD to block | 0.1 | 10 | 0.1 |
| A depth or a thickness | 1 mm | 20 mm | 0.1 |
| Your filter's price | $0 | $9,999 | 1 |
| Your filter's trusted OD | 3 | 12 | 0.1 |

- In a band or the mount, a number is entered when you press Enter, leave the field, or begin a slide
  or a drag, by mouse or by finger. That's a step of its own, which stays if the drag is called off.
  Typing during a slide or a drag ends that where it is.
- A refusal leaves the search as it was. It shows at the foot of the window until you dismiss it or
  type in that field again. After Enter the entry stays, to be mended. Otherwise the field goes back
  to what's searched.
- Every number field refuses a comma, even in 1,250, and any other stray character. Only a browser
  whose language writes decimals with a comma, and isn't English, takes one for a point.
- The arrow keys and a field's small buttons step from what you've typed, unless that would be
  refused. They move an edge by a nanometer, and take any other number that's blank to its least.
  Holding a button doesn't repeat.
- An edge that's typed past the other takes the band along, at the same width unless it stops at 350
  or 1100 nm.
- **Always:** a band keeps the edges that you typed, through Undo, Redo, a link and a reload. The
  plot draws them exactly. The fields, the datasheet and the advice give them as you typed them, but
  a whole one has no ".0".
- In a band or the mount, Ctrl+Z is Undo, and Ctrl+Shift+Z is Redo, which enters your typing first if
  there's something to redo. But while the field has typing that you haven't entered, Ctrl+Z takes
  back all of that, and nothing else. In the form for a new filter and in the catalog's search, it
  takes back only typing, and none from before you last typed in a band or the mount.

### Links

To keep or share a search, copy the page's address. That follows a change at once, or within 0.3 s if
several come quickly. **Always:** a whole edge has no ".0" in it. A link doesn't carry your own
filters, and copying one says so.

## The results

### What meets a search

A catalog filter's curve comes from a formula, which is shifted for the tilt and then tabulated at
each whole nanometer from 350 to 1100. The figures, the plot and the CSV all come from that table. A
*density* in it is an OD, rounded down to four decimals, so 79.99% can meet 80%.

- A filter meets a band if it's within the band's limit at every wavelength where that's tested.
- A band is tested from the whole nanometer at or below its first edge to the one at or above its
  last. So 632.8 alone is tested at 632 and 633, and 526.5–537.2 from 526 to 538. **Always:** a band
  with whole edges is tested between just those. Rounding an edge inward could overlook a point of
  your file, or give it credit past its end.
- A filter fits the mount if it has the mount's diameter and is no thicker than its depth. A pair's
  thicknesses are added, and so are its densities and its prices.
- A *finalist* is a filter or a pair that fits and meets every band. With no bands, there are none.
- **Always:** a pair is offered once, whatever its order, and only if neither member passes alone and
  both fit. That goes for a pair with your own filter too. Two of the same filter count as a pair.
- Single filters come before pairs, and each list has the cheapest first. When a single filter will
  do, the pairs are listed only if you turn on a switch.

### Reading a row

The five rows on the table's page are overlaid on the plot. Choose one to see its worst value in each
band, the whole degrees of tilt from 0 to 45 at which it works, and its curve as CSV.

- Passes and Blocks are the worst values in any band of that kind, each with its wavelength. Here and
  below, a tie goes to the shortest wavelength.
- A ring marks each curve's *weakest wavelength*. That's where it misses by the most OD, or if it
  misses nothing, where it has the least OD to spare as a share of the band's limit. "Weakest at"
  sorts by that room to spare, and not by the wavelength.
- **Always:** a row names every band that it fails, once, and none that it meets. "Fails at" and the
  "Also at" lines give each one's worst wavelength, with the largest miss in OD first. Bands that
  overlap have a line each, even if those read the same.
- **Always:** the CSV is exactly the curve that was tested for the chosen row, at the current tilt
  and uncut.

### When nothing will do

Two bands *contradict* each other if they're tested at the same nanometer and no density suits both.
The advice then names them. If they don't quite overlap, it names that nanometer, and doesn't say that
they do.

Otherwise, the advice suggests the shallowest mount of each diameter that has a finalist, up to 20 mm
deep, and the table lists *near misses*.

- A near miss fits the mount. Throughout every pass band, it gives at least half the percentage
  asked. If there are block bands, it gives at least half the OD asked throughout one or more of them.
- Its *shortfall* is the sum of each band's worst miss, in OD, to four decimals. A band that's met
  adds nothing, and giving 45% for 90% adds about 0.30.
- A pair's shortfall must be at least OD 0.1 less than each member's alone, whether or not that
  member is a near miss itself.
- Five at most are listed, least shortfall first, and a tie goes to the cheaper. How many bands fail
  doesn't count.
- If there's none, there are no rows, and the advice begins "Nothing comes close."

## Your own filters

### Adding one

Under "My filters", choose a file. Give the filter's name, diameter, thickness, price and make, the
file's unit, and the OD up to which you trust it. The form starts at 25 mm and Hard coating, and
shows the curve before you add it.

- The name is the filter's code. It has 1 to 24 characters and no "+", and spaces around it are
  dropped. It can't be another filter's code, ignoring case.
- You can have ten. Adding or removing one is a step to undo. A filter can't be edited, so to change
  anything, even its trusted OD, remove it and add its file again.
- Your filters follow the catalog's, in the order added, and are marked "Mine". Every rule for the
  catalog applies to them.
- Press a filter's name to see how it did. That opens the whole catalog, with no search text and its
  row chosen, focused and in view. An open catalog keeps its order. It isn't a step to undo.

### The file

Each line is two numbers, nanometers and a value. They're separated by a comma or a semicolon, with or
without spaces around it, or by tabs or spaces. Exponents are allowed, but a third column, a decimal
comma, quotes or a closing remark make a line malformed. Wavelengths rise or fall throughout, at any
spacing, and may go beyond the plot.

- Blank lines are skipped. So are leading lines that don't begin with a digit after any spaces, which
  makes a first line such as `+400,1` a heading.
- A file may be in UTF-8 or in Excel's UTF-16, and its heading in any encoding such as Latin-1.
- Over 100% counts as 100%. Anything darker than the trusted OD counts as that, and so does a
  transmission from 0 down to -10%. Two of your filters add their trusted densities.
- A file is refused at its first line that's malformed, repeats a wavelength, is out of order, is
  over 110% in any unit, or is under -10 in Percent or -0.1 in Fraction. Lines are numbered as in an
  editor, with those that are skipped.
- It's also refused if it has under 2 or over 10,000 points, or none within 350–1100 nm. Filters that
  are already saved aren't checked again.

### How it's tested

**Always:** your filter gets no credit for what wasn't measured, and no point of its file within a
band is overlooked, at any tilt.

- The file is taken at 0°, and a tilt shifts its wavelengths as for that make.
- Nothing is interpolated or averaged. At each whole nanometer, after the shift, these points count:
  the nearest at or below it, the nearest at or above it, and all within 0.5 nm, inclusive. A block
  band is tested on the brightest of them, and a pass band on the darkest.
- A wavelength is *not measured* if it's beyond the shifted file's ends, or strictly between
  neighboring points that are over 10 nm apart in the file. There the filter counts as OD 0 in a
  block band, and OD 12 in a pass band. So a partner can block there, but nothing can pass.
- A figure is marked "not measured" if a member isn't measured at its wavelength, and the plot marks
  those stretches of the chosen row. It shows the brightest and the darkest where they differ, and a
  row with a filter of yours has both in its CSV.

### Saving, and several tabs

**Always:** a saved filter goes only when you remove it or undo adding it, whatever another tab does.

- Your filters are kept in this browser through a reload, Clear and the examples.
- All of its tabs have the same saved filters. When one changes them, the others forget their steps
  to undo, which would erase that change.
- If saving fails, the page says so. That tab keeps its change until you reload, on top of whatever
  other tabs save, so an unsaved filter is still searched, after the saved ones. The tab tries again
  when you next change your filters there.
- If another tab saves a filter of the same name, or so many that an unsaved one would be the
  eleventh, the unsaved one goes. "My filters" says so until you next add or remove one.
- If any saved filter is unreadable or out of range, the page says so and loads none.

## Limits

**Check the preview before you add a filter,** since the page can't tell every bad file. These are
all taken, and may get credit for blocking light that the filter passes:

- Some files are in the wrong unit, such as fractions added as Percent, or decibels that never go
  under -10.
- A last line may be cut short, as when `800,0.92` becomes `800,0`.
- A missing reading may be written as a possible value, such as 0, or -1 in Percent.

An answer may differ from what you'd find on the bench:

- Reflections between filters, polarization and the longer path through tilted glass are left out.
- A leak that your file never sampled can't be seen. And a coarse file makes an edge look worse than
  it is, since each wavelength between two points is judged by the worse of them.
- If an edge has tenths, a figure or a ring may be up to 0.9 nm outside its band. A steep filter may
  fail there though it would do, and bands that don't quite overlap may be said to contradict.
- A near miss, even the first, may let nearly all the light through in a block band, since it has to
  half meet only one. With a stricter rule, many failing searches would have no near miss.

The page has these limits too:

- A link has no end mark, since the page shows every band that it searched. So one that's cut short
  may read as an easier search, as when `block-527-537-10.0` becomes `block-527-537-1`.
- A browser has no lock on its storage, so if two tabs save within a few milliseconds of each other,
  one change may be lost.
- Damage to a saved filter isn't noticed if it leaves a plausible number.
- A file of about 550 MB gets only "Something went wrong."
- At 320 px, a ring's label can stick out of the page.
- A context menu may not call off a drag on the plot.
- The number of bands has no limit, and a hundred wide ones take seconds.
- A wavelength such as 1e300 is written out in full under the preview.

## What's proved

The proofs cover the search, from a request and the filters' curves to the rows and the advice. They
hold for any curves, bands and mount, and for your filters as well as the catalog's. No proof rules
out a panic. The claims take their terms from rules.stet, which has its own table of limits and calls
none of the page's code. Some do share `Source.curve`, `Curve.is_measured_at` or `percent_of` with the
code, so they'd miss a slip in those.

- **Finalists.** A filter or a pair is listed once if the rules above make it a finalist, and
  otherwise not at all. Each list has the cheapest first, until you sort the table. The order of rows
  that tie is only tested.
- **Every row.** Passes, Blocks, the ring (to a millionth of the limit), "Fails at" and "Also at"
  follow the rules above, ties included. A row's code, thickness and price come from its members, and
  it's said to fit exactly when it does. Its name, turning a density into a percentage, and rounding a
  figure are only tested.
- **Near misses.** Each is one as defined above, is listed once, and is weakest where it fails.
  They're in order, and one is left out only when the list is full of others that are at least as
  good. That five fill it is only tested.
- **Advice.** A suggested mount has a finalist, no shallower one of its diameter has, and each
  diameter that could do is suggested once. A contradiction is found exactly when there is one, it
  names two such bands, and nothing could then pass. The working tilts are exactly those at which
  every band is met. How all that is worded is only tested.
- **Bands.** A band is tested at just the nanometers given above. An edge that you set is kept
  exactly, and the other stays put unless you pass it. Unless it ends at 350 or 1100, a band that's
  taken along keeps its width. A dragged band always does, and it moves as far as the pointer or ends
  there too. That it does so only when it runs out of room is only tested, as is dragging one edge.
- **Your filter's curve.** For any points and shift, it follows the rules on which points count and
  what's not measured. Each point between a band's exact edges is tested in that band, on its density
  or a worse one. Alone, your filter meets a band only if it's measured at every whole nanometer
  there, and a pair is measured exactly where both members are. That the tenths between are measured
  too is only tested, as are reading the file and the size of the shift.
- **Your list of filters.** It never has over ten, or two with one name. When one tab's changes go on
  top of another's, a saved filter stays unless that very one was removed, none that was removed comes
  back, and one that was added is kept or named as lost. It's only tested that a name can't be a
  catalog code, that a filter is lost just for its name or as an eleventh, and that the page merges
  before every save.
- **The stock,** which is the filters with their curves at one tilt, has every filter that it was
  given. That it's given all of yours, as you typed them and as they change, is only tested.

One rule is checked on every search instead: the stock must have the search's tilt, or the page panics.

### What else is only tested

The rest is only tested: reading what you type, drag or load, making the catalog's curves, handing all
that to the search, showing and sorting its answers, the CSV, links, Undo and saving.

- A slow model, which multiplies transmissions, has to give the same finalists for the six examples.
  So it does for drawn requests that are only just met or missed: by 1%, by OD 0.1, by 0.1 mm of
  depth, or by OD 0.0001 at one wavelength. The page's count and first 15 rows are read against it.
- Models also give the near misses for stricter examples, the failed bands of three searches, every
  line of the CSV at three tilts, and the curves of drawn files at any spacing and tilt.
- All 94 curves are made at every tilt, and each edge has to be within 1 nm of where Snell's law puts
  it.
- Each kind of field is given a number with a stray key at each place in it. It's typed in before and
  during each kind of slide and drag, and its undo keys are compared with the buttons.
- Each kind of slide and drag is called off by mouse and by finger. Touch is only emulated, and no
  screen reader has been tried.
- Two tabs take drawn steps, with full storage and missed saves, and may lose no saved filter.
  Chromium has room for ten files of 10,000 points.

## The code

It's all in site/src, where x.tests has the tests of x.stet's subject, and x.css has its styles.

| Part | Files |
|-|-|
| The words that claims use | rules |
| The proved search | spectrum, scans, bands, weakest, search, listings, closeness, misses, tolerance |
| The filters | optics, filters, catalog, drawer |
| Each number's limits, and reading what's typed or loaded | numbers, entries, new_filters, scan_files, links |
| Other plain functions | request, examples, drags, scales, runs, hues, words |
| What the buttons and keys do | editor |
| What's under way, and how it begins and ends | activity, typing, gestures |
| The steps to undo, and your saved filters | history, saving |
| Other state | results, address, zoom |
| The views | app, plot, pane, gate, datasheet, summary, marks, filter_form, number_input, request_field, and the four panels |
| Tests of the whole search | borderline.tests, own_search.tests, and the slow model in model.tests |
| What tests share | helpers.tests opens and reads the page, hands.tests drags and slides, samples.tests fills in the form, and stubs.tests makes a filter with any curve |

The page uses Stet's look, data table, undo, tabs, range slider, shortcuts, toasts, tooltips, icons
and file button. It leaves out these parts:

- It has no extra/zoomable, since a drag here marks a band and only the wavelengths zoom.
- It has no extra/panes, since the page scrolls and doesn't fill the window.
- The data table's footer would allow more rows than the plot has colors.
- The uploads' queue and drop zone aren't needed, since one file is chosen at a time and nothing is
  sent.
- The form isn't a dialog, so that a filter can be removed to make room while it's open.
- A number's refusal isn't a toast, since it has to go once the entry is mended.
- The number fields aren't the browser's own, which drop a comma without a word.
