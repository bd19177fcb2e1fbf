# Reviews

## 2027-01-08, at a833418

I tried the built page in Chromium, by mouse, keys and an emulated finger: odd entries, names, files
and links; drags, Escape, Undo and Redo; sorting and pressing a name; replacing a filter and getting
it back; two tabs, a frozen tab and Back; full and damaged storage; ten files of 10,000 points; and
200 bands. Nothing panicked or took over three seconds.

A model of my own agreed with the page on 300 random searches, with tenths, tilts and six measured
filters. It checked the count, the first five rows, and the first row's figures and working tilts.
For 100 of them it also checked the failed bands, the suggested mounts and the CSV.

Below, *Drawer* is the filter from the ticket on your own filters: in percent, with a point every
2 nm from 400 to 800, which is 0 up to 600 and then 92. Each case starts from Diamond sensor.

### Bugs, worst first

**1. A tab that has failed to save erases a filter that another tab has saved.**

- *Input:* Add Drawer as A, and open a second tab. Fill the site's storage until about 50,000
  characters are free, as other pages on the same site could. In the first tab, add a file of 10,000
  points as Big, which the page says it couldn't save. In the second, add Drawer as C, which is
  saved. Back in the first, remove Big.
- *Right:* A and C remain. README.md says that filters are kept through a reload, and that all tabs
  have the same ones. Nobody removed C.
- *Seen:* The first tab never lists C. Once Big is removed, both tabs have only A, even after a
  reload. Neither warns of it, and the second tab's Undo is disabled.

**2. A decimal comma in the form for a new filter makes the number 10 or 100 times too large.**

- *Input:* In an English browser, add Drawer and type `1,5` as its thickness, key by key.
- *Right:* 1.5 mm, which gives 22 pairs, or else a refusal. "Depth in mm" refuses the same keys with
  "You typed 1,5, which this field would take for 15", and a file's decimal comma is refused too.
- *Seen:* The field reads 15, and the filter is added at 15.0 mm with no warning. It's in no pair, so
  there are 18, and the cheapest answer is missing. Likewise, a price of `12,50` is added as $1,250.

**3. Ctrl+Z in an edge's field can leave a band that was never asked for.**

- *Input:* Type 600.2 as the second band's first edge and press Enter, which gives 600.2–610.2.
  Press Ctrl+Z, the page's key for Undo, and then Tab.
- *Right:* 527–537 and 18 pairs, as the Undo button gives. Undo takes back a whole change.
- *Seen:* The fields read 527–610.2 while the search is still for 600.2–610.2. After Tab, the search
  and the link have 527–610.2, with 10 pairs. Also, Ctrl+Z doesn't take back an arrow key's step while
  the field has the focus.

**4. An arrow key sticks when it would bring a typed edge back to its old value.**

- *Input:* Type 528 over the second band's 527. Without Enter, press Down three times, and then Enter.
- *Right:* 525, since README.md says that the arrow keys move an edge by a nanometer.
- *Seen:* The field stays at 528, and 528 is searched. Up sticks in the same way from a typed 526.

### For the owner to decide

These follow README.md, but could hurt someone. I haven't listed again the limits that you've accepted.

- **Should a tenth cost a whole nanometer?** BP532-H25 passes 531–533 nm at 95.8%. With 530.9 as the
  first edge, it "Fails at 530 nm" with 48.6%, so a filter that would do at 70% isn't offered. In the
  same way, pass 600–650.3 and block 650.6–700 "contradict each other" though they don't overlap.
- **Should two of your filters be trusted to twice the OD?** Trusted only to OD 5, Drawer + Drawer
  is a finalist for `?find=25_4.0_0_block-527-537-10.0`, on a file whose points there are all 0.
- **Should rounding ever favor a filter?** Densities round down, so a file that says 79.99% meets a
  pass band of 80%, and its row says 80.0%.
- **Should a skipped first point be pointed out?** A first line of `+400,1` or `"400","1"` is taken
  for a heading, though the lines after it are read. The preview's count and range are the only sign.
- **Should one damaged filter lose them all?** With two saved and one price made negative, the page
  loads neither, and asks for both files again.

## 2027-01-08, at efd2917

The code hasn't changed since the review above, so its bugs and questions stand, and I looked
elsewhere. I tried the built page in Chromium, by mouse, keys and an emulated finger:

- Typing without Enter, and then a drag, a slide, Undo, Remove, an example or Back.
- Double clicks and taps on "Add filter", odd searches of the catalog, and screens from 320 px wide.
- Files with NaN or infinities, in other encodings, cut short, joined to themselves, or of up to
  600 MB. Names such as `__proto__`, through a reload and the CSV. Links with huge numbers.
- Storage that's blocked or cleared, a restart of the browser, one name added in two tabs, a filter
  replaced from another tab, and the site served from a subfolder.
- About 1,100 random presses, entries and drags, with three filters of mine. The fields kept to the
  link, the datasheet to the chosen row, and the count to a fresh tab's. Nothing panicked.

I didn't model the search again. Each case starts from Diamond sensor, with *Drawer* as above.

### Bugs, worst first

**1. On a touch screen, a slide or a drag ignores the number that was just typed.** It shows in two
ways, both at 390 px wide. With a mouse, the same steps give the right answers.

- *Input:* Tap "Depth in mm" and type 4. Without Enter, slide Tilt to 10° with a finger.
- *Right:* "Nothing that fits the mount meets every band", since a pair is offered only if it fits.
- *Seen:* The mount reads 4 mm and 10°, but the search that follows the slide is for 7 mm. The page
  says that "10 stacked pairs meet every band", and the first is 5.5 mm thick. The address has 7.0.
  Nothing warns of it, and it stays so until the field loses the focus.

The second way loses the number for good.

- *Input:* Tap the first band's first edge and type 660.5. Without Enter, drag that band 20 nm to the
  right with a finger.
- *Right:* 680.5–755. A band keeps the edges that were typed, and a drag keeps its tenths and width.
- *Seen:* 670–755, with no warning. One Undo gives 650–735 and is then disabled, so 660.5 is gone.

**2. Choosing a very large file panics.** This is minor, since it takes choosing the wrong file.

- *Input:* Choose a file of 550 MB. Mine had 5,500,000 lines of 99 x's.
- *Right:* A refusal with its reason. The same lines get one at 100 MB.
- *Seen:* No form opens, and the page says only "Something went wrong." The console has an uncaught
  "RangeError: Invalid string length". The page still works afterward.

**3. At 320 px wide, a ring's label can stick out of the page.** This is only a matter of looks.

- *Input:* Open `?find=25_1.5_0_block-700-700-4.0` on a screen that's 320 px wide.
- *Right:* The page fits the screen, as it does at 360 px.
- *Seen:* "Fails at 700 nm · OD 2.93" makes the page 337 px wide.

**Not confirmed: a context menu during a drag on the plot.** The browser here has no real menus, so I
pressed the right button during a drag and sent no release, as when a menu swallows it. The new band
then followed the mouse with no button down, and was searched though the address lacked it. The same
events call off a slide of Tilt. Try it by hand, and with Ctrl+click on a Mac.

### For the owner to decide

These follow README.md, but each offers a filter for blocking light that it in fact passes. The
preview is the only sign.

- **Should a value far below zero be refused?** Over 110% is, but any negative counts as the trusted
  OD. Write Drawer in decibels, with -60 for 0 and -0.4 for 92, and add it as Percent. It's then the
  one finalist for `?find=25_2.0_0_block-700-750-6.0`, at OD 6.00, where it passes 92%. So is a file
  that has -9999 for missing readings there.
- **Should a file in Percent that never goes over 1.1 be questioned?** Drawer in fractions, added as
  Percent, leads the finalists for `?find=25_2.0_0_block-700-750-2.0` with OD 2.03. The opposite
  mistake is caught, by "Is that the file's unit?"
- **Should a last line with no line end be pointed out?** Drawer in fractions, cut short from
  `800,0.92` to `800,0`, is the one finalist for `?find=25_2.0_0_block-800-800-6.0`, at OD 6.00. This
  affects only the file's last point.
