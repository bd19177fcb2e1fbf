# Pass This, Block That

A catalog of 94 made-up optical filters, which you search by marking the light to keep and the light
to reject. If no single filter will do, it finds the stacked pairs that will. It's a page with no
server, written in Stet. Stet's pages are experimental, and this one has been tried only in Chromium.

    stet run --watch    # serves the page, and prints its address
    stet test           # runs the tests, some of them in Chromium
    stet prove          # proves the claims
    stet release        # writes the site to site/dist

## Using it

- **Mark bands.** Drag across the upper plot for light to pass, and across the lower, logarithmic
  one for light to block. The pointer's height says how much. Drag a band, its edges or its limit to
  change it, or type its numbers. Escape calls off a drag, and Undo takes back any change.
- **Set the mount's** diameter, depth and tilt. A tilt shifts coated filters toward the blue.
- **Compare the finalists.** The five on the table's page are overlaid on the plot, each with a ring
  at its weakest wavelength. Choose one for its worst value in each band, the tilts at which it
  works, and its curve as CSV. Passes and Blocks are the worst values in any band of that kind. Under
  each is its wavelength, the shortest if tied.
- **If nothing will do,** the page shows where the nearest misses fail, and any mount that would help.
- **To keep or share a search,** copy its address.

## Where the brief was open

- *Tabulated* means at each whole nanometer from 350 to 1100. A curve comes from a formula, which is
  shifted for the tilt and then tabulated, so the table that's tested is the one that's drawn.
- *To fit the mount,* a filter has its diameter and is no thicker than its depth. A pair's
  thicknesses are added. A single filter has to fit too.
- *Pairs* are always tried. When a single filter will do, a switch lists them as well. Two of the
  same filter count as a pair.
- *The weakest wavelength* is the one with the least optical density (OD) to spare, as a share of
  its band's limit. For a curve that fails, it's the one that misses by the most OD.
- *The physics is simple.* A pair's densities add. Reflections between filters, polarization and the
  longer path through tilted glass are left out.

## Near misses

When nothing meets every band, and no two bands contradict each other, the table lists near misses.

- A near miss fits the mount. Throughout every pass band, it gives at least half the percentage
  asked. If there are block bands, it gives at least half the OD asked throughout one or more of them.
- Its *shortfall* is the sum of each band's worst miss, in OD, to four decimal places. A band that's
  met adds nothing. Giving 45% for 90% adds about 0.30.
- A pair's shortfall must be at least OD 0.1 less than each member's alone, whether or not that
  member is a near miss itself.
- Five at most are listed, least shortfall first, with ties going to the cheaper. How many bands
  fail doesn't count.
- If there's none, there are no rows, and the advice begins "Nothing comes close."

**The rule's limit:** closeness is a matter of judgment, and only one block band has to be half met.
So a near miss, even the first, may let nearly all the light through in another. Its Blocks figure
shows that.

## The rules

These are **proved,** for any curves, bands and mount:

- A single filter is found exactly when it fits the mount and is within each band's limit at every
  tabulated wavelength in that band, ends included.
- A pair is found exactly when both members fit the mount together, neither passes alone, and their
  summed densities meet every band in the same way.
- The search finds each pair once, whatever its order.
- The weakest wavelength lies in a band, no wavelength in any band has a lower margin, and it fails
  exactly when the curve fails somewhere. The proof covers a margin's sign, and assumes that working
  it out doesn't panic. Its size is only tested.
- If two bands are said to contradict each other, no curve meets both.
- No near miss is darker, anywhere in a pass band, than the limit for half the percentage asked.
- Each near miss follows the rule above, so it fits the mount. It's listed once, and its weakest
  wavelength is one at which it fails.
- Near misses are in order of shortfall, and then of price. One is left out only when the list is
  full of others that are at least as good. The proofs of near misses cover when a shortfall is
  zero, and assume that working one out doesn't panic. Its size is only tested.

These are **only tested:** turning a percentage or an OD, or half of either, into a limit; the curves
and their shift; the way from the search's answers and near misses to the table's rows and figures,
and that five fill the list; suggested mounts and tilt ranges; links; and all that's drawn, dragged or
typed. The six examples are also searched by a slow model, which multiplies transmissions, and has
to give the same answers. Another model gives the near misses for stricter versions of them.

## The code

It's all in site/src.

| Part | Files |
|-|-|
| The proved rules | spectrum, bands, weakest, search, closeness, misses |
| The filters | optics, filters, catalog |
| Other plain functions | request, examples, listings, tolerance, drags, scales, hues, links, words |
| The state | editor, results, address, zoom |
| The views | app, plot, pane, gate, datasheet, summary, and the three panels |

The page uses Stet's look, data table, undo, tabs, range slider, shortcuts, toasts, tooltips and
icons. It leaves out extra/zoomable, since a drag here marks a band and only the wavelengths zoom;
extra/panes, since the page scrolls and doesn't fill the window; and the data table's footer, which
would allow more rows than the plot has colors.
