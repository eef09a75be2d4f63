# Cut the Tuning Plate

This is a puzzle about mending old radios. A radio tunes by turning one metal plate across another,
and more overlap gives a lower frequency. You inherit one whose stations are all bunched at one end
of the dial. You snip and remount the moving plate until each station comes in at its printed mark.
There are six radios, each with 50 dials.

It's a web page of HTML and SVG, written in Stet. Stet's pages are experimental, and this one has
only been tried in Chromium.

## Mend your first dial

Run `stet run --watch`, and open http://127.0.0.1:8080. A new game opens on the Wren's dial 1. If
you've played before, use a private window.

1. Look at the brass plate on the green mat. Each station has a line across it, with a tag. The tags
   read **K −34°**, **B −81°** and **W −118°**, so Kettle comes in 34° short of its mark, and Beacon
   and Waltz are earlier still.
2. Press **Hint**. A dashed blue line shows one of the snips that the dial's maker made. Drag along
   it from end to end, or press T. A piece falls away, and the tags read **K ✓**, **B −8°** and
   **W −45°**.
3. Press **Hint** again, and cut along the new line in the same way. The tags read **K ✓**, **B ✓**
   and **W ✓**, and the note says "Mended! Every station is on its mark, with 2 snips and 2 hints."

Now press **Another dial**, and try one without hints. Work from the left, since only the metal
before a station's line counts toward its mark, and less of it brings the station in later. The
graph bends as you drag, and you want its curve to pass through every ring. To listen, turn the
knob, drag the needle, press Sweep or pick a station's card. The broadcasts are pictures and
captions, and the page makes no sound.

## The rules

### Tuning

- Tuning depends only on the area that the two plates really share at each whole degree. The holes
  count as points, and take nothing from it. The frequency is 1600 kHz / √(1 + overlap / stray),
  rounded down, where the stray is the dial's allowance for its wiring.
- A station comes in where the sweep from 0° first reaches its overlap, at the whole degree whose
  overlap is nearer, or the later one in a tie. If a plate brings the overlap back down, as the
  Starling's blank does on a few dials, the station can be heard again, but only its first place
  counts.
- A dial is mended when every station comes in at its one printed mark. Any plate that does that
  will do, and it needn't be the maker's.
- You hear the clearest station. Each fades over at least 100 mm² either side of its overlap, so the
  knob can't step over it.
- Every dial is made from a plate that its maker cut from the same blank, by your rules. Its marks
  are at least 20° apart, and the maker's overlap climbs by at least 8 mm² from the degree before
  each to the degree after. The uncut blank brings every station in early, within 60°.

### Snips

- A snip is a straight cut right across the plate, and must leave 8 mm round the spindle. A plate
  takes 12. If a new snip is refused, the note says why and the plate stays as it was. Moving or
  removing one gives the metal back.
- A snip's ends stay *in bounds*, which is the mat without its outer 6 mm. It won't slide any
  further once an end is at that edge, and the note doesn't say why.
- A snip's *handles* are its number, which slides it, and its two ends, which swing it. The arrow
  keys, Deeper and Shallower nudge the selected handle. With an end selected, only that end moves,
  so Deeper can give metal back. Tab selects each handle that it passes, so the buttons act on the
  last of those.

### What a press does

A press on the mat does one of these things, or nothing. So it never both cuts and remounts.

- **It draws a snip** if it begins on the bare mat or any hole, and its line is at least 12 mm long.
  Unless a hint guides it, the snip and the stroke that shows it lie along that line. Ends that are
  out of bounds are brought in along it, and the snip is refused if less than 12 mm is in bounds.
- **It selects or moves a snip** if it begins on a handle, even one that's drawn over a hole. It's
  only a tap, which selects the handle and changes nothing else, until the pointer has been more
  than 8 pixels from where it went down by finger, or 3 by anything else. From then on it moves the
  snip, measured from where it went down.
- **It traces a hint** if it's at least 12 mm long, and both begins and ends within 3 mm of a shown
  hint's line that no snip lies along yet. That works in either direction, and even from a hole or
  a handle. It makes a new snip on that line, and moves no other. The snip's ends are the drag's, or
  the hint's own if the drag's would be out of bounds or under 12 mm apart once they're on the line.
- **It remounts the plate** if it's a click or a tap on a hole that hasn't been snipped off. Every
  radio but the first has five holes, and Enter or Space works too. The click can be unsteady, but a
  press never remounts once it has been 12 mm from where it went down, or has been canceled, or has
  picked up a handle. So tap the hole clear of a snip's circle. The browser decides what's a tap: a
  finger that slides too far for one, but less than 12 mm, does nothing, and one that's a pixel or
  two outside a snip's circle may go to the snip.

Shift slows any of these drags to an eighth, even a new snip's. With it held, a handle moves from
the first pixel, and one that's picked up that way is moved even along a hint.

Letting go keeps the plate that was shown. Escape cancels a drag, which then changes nothing. So
does opening the logbook, changing dial, leaving the tab, or another tab's work on this dial. A
second finger is ignored, so a pinch doesn't zoom, and the first finger's path is a drag.

### Hints

- Hint shows the maker's hole and one more of the maker's snips. Hints are never given back. From a
  blank on that hole, tracing every hint from end to end mends the dial.
- A hint's line runs on past its dashes, as a snip's does. A snip that's dragged to have both ends
  within 3 mm of it slips onto it, or onto the nearer if there are two. One that's nudged doesn't.
- The T key traces the first shown hint that has no snip.

### Undo

- Each change to the plate is one step, and so is a run of nudges to one handle. Fresh blank doesn't
  ask, since one Undo takes it back.
- Undo keeps 1,000 steps. It lasts until you change the radio or the dial, reload, load a copy that
  changes this dial's work, or work on the same dial in another tab. Picking the dial that's already
  out doesn't clear it.

### Records and the logbook

- Each dial keeps its own plate, hole and hints, so leaving one throws nothing away. Nothing that's
  done on one dial changes another's work, and opening a dial changes none at all.
- A *record* is a dial's best mend. Any change that's kept and leaves the dial mended offers that
  plate, with the hints taken on the dial so far. Fewer hints is better, and then fewer snips, and
  only a better record replaces the old one. Nothing else that's done on the page, in any tab, takes
  it away, though the storage can, as Saving explains. **Restore best** puts its plate back, as one
  Undo step. It's beside the dial's name, and shows only while the plate isn't the record's.
- A radio keeps its tick once any of its dials has been mended, with or without hints.
- **Logbook** shows the radio's 50 dials, each untouched, begun or mended. Begun means no record,
  but a hint or a plate that isn't the blank on its starting hole. Tab, the arrow keys, Home and End
  move among them, and the one that you pick opens with the mat in view.
- **Another dial** and **Next dial** go to the next dial that has no record, going round after 50,
  or to the next number if the other 49 all have one.
- The address names the dial that's out, as in `?radio=curlew&dial=17`, so you can send it to a
  friend. Each tab has its own. An address that names no dial opens where you left off, which is the
  dial that was last opened or worked on, in any tab. A radio reopens where this tab left it, or if
  it hasn't had that radio out since it loaded, where any tab did.

### Copies

- **Save a copy**, in the logbook, downloads `tuning-plate-logbook.json`, with the plates, holes,
  hints, records and ticks of all six radios. It changes nothing, and loading it into a new game
  brings all of that back exactly.
- **Load a copy** gives each dial that's begun or mended there the copy's plate and hole. The dial
  keeps the higher count of hints and the better record, or its own in a tie. Other dials are left
  alone, no tick is lost, and the same dial stays out. A load can't be undone.
- It asks first if a different plate would replace one that you've snipped or remounted. The
  question counts those dials, and doesn't name them. If another tab snips or remounts a plate
  meanwhile, and the copy would replace that too, agreeing loads nothing yet, and it asks again with
  the new count.
- A file is refused whole if it holds work that the game couldn't have saved: a plate that can't be
  cut, a record that doesn't mend its dial, more hints than a dial has, or a record with more hints
  than were taken. A load that's refused or canceled changes nothing.

### Saving

- **Work is saved in the browser,** where every tab shares it. A save holds only a dial's number, so
  the dials, blanks, holes and fixed plates must never change.
- **No tab saves over work that it hasn't seen.** A frozen tab misses other tabs' saves. If it has
  missed one for its dial, its next change is dropped, and it shows the newer work.
- **If the storage is full,** a notice says so, and the tab holds your work. A dismissed notice
  returns whenever a new record or a load can't be saved. The tab's logbook and Save a copy have
  both its held work and what other tabs save meanwhile, and once there's room, its next change
  saves all of that. Taking a hint is a change, and opening a dial isn't. Where both tabs changed
  one dial, the saved plate stays, with the higher count of hints and the better record, or the
  saved one in a tie. Held work is lost if its tab is closed or reloaded first.
- **The storage can lose work in other ways, even a record.** If two tabs save within a few
  milliseconds, even on different dials, one save may be lost. A killed browser may lose its last
  minute of saves. A saved logbook that can't be read gives a new game, with no notice. One that's
  edited by hand is believed, and if it has a false record, its copy saves but is refused on
  loading.
- **A save from before the logbook still opens.** Each radio's plate, hole and hints become those of
  the dial that it was on, and a plate that mends that dial becomes its record. A radio keeps its
  tick, which counts for nothing in the logbook. That save is copied once, and left where it was, so
  later work in a tab which still runs the earlier page isn't taken in, and can't harm the logbook.

### Screens

On a phone's side, the whole mat fits, and a swipe beside it scrolls. Very large text can overflow
the note.

## What's proved, and what's only tested

The proofs are about the rules' code, chiefly the *workbench*, which turns presses and keys into
changes to the plate, and the *logbook*, which holds every dial's work. The page around them is only
tested: that each key, button and pointer event reaches the right rule and makes the change that it
should, what's drawn, the knob, and that the page stores just what the rules give it and reads that
back. No proof covers the ways in which the storage can lose work.

**Tuning**
- It's proved that the frequency follows its formula, so more overlap never gives a higher one. A
  station comes in at just one degree, or at none if the plates never share enough, and no plate
  makes two stations swap places. A dial counts as mended exactly when every station is at its mark,
  and a card's degrees early or late are the real difference.
- It's proved that the clearest station is picked, with its own clarity, whenever any gets through,
  and that clarity never falls as the overlap nears a station's. A station gets through where it
  comes in, as long as the overlap starts at nothing and no degree adds over 195 mm².
- That plates keep to those two conditions is only tested, as is that the station is also the
  clearest there, on all 300 dials, with the blank and the maker's plate.
- The areas are only tested, against sums worked by hand and a plain model that adds up thin rows,
  on generated plates. They're computed in floating point, and rounded to 0.01 mm².

**Dials and plates**
- Each dial is checked as it's made: its maker's plate mends it, and it keeps to the 20°, the 8 mm²
  and the 60°. It's proved that a dial which fails is never used.
- It's proved that no plate, even one from storage, has more than 12 snips or one that fails the
  test for clearing the spindle. That test's geometry, and the outline that's left, are only tested.
- That the search finds a dial, and that dials never change, is only tested. Tests make all 300, cut
  each maker's plate again and compare fingerprints, and measure each blank, hole and fixed plate.
  Page tests load a save that's written out, and each of the 300 makers' plates.

**Presses**
- It's proved that a press never both cuts and remounts, and doesn't remount after it has been 12 mm
  away, after Escape, or if it picked up a handle. A click on a hole that's still there does mount
  the plate, if the press stayed within 12 mm and changed nothing.
- It's proved that a press on a handle is a tap until it has been past its slack or moved with
  Shift, and that a tap changes neither the plate, its hole nor Undo.
- It's proved that a line of 12 mm from a hole or the bare mat, or any trace, offers exactly one new
  snip or else a reason why not. A trace leaves every other snip as it was, and so does any other
  drag, apart from the one whose handle it holds. The T key at most adds one snip, and leaves the
  others and the hole alone.
- It's proved that letting go keeps the plate that was shown. Escape leaves the plate, Undo and Redo
  as they were, even if the pointer then moves and lets go. A second finger can't take over, move,
  finish or cancel a drag, even by tapping a hole.
- The geometry is only tested: what a press lands on, the 8 and 3 pixels, noticing Shift, how far a
  drag moves a snip, and measuring it against a hint. So is that a good snip isn't refused, begins
  at the very point that was pressed, and lies along the dragged line or the hint's.
- It's only tested that the browser's click comes straight after its own press, that a press which
  is canceled in another way doesn't remount, and that the knob and the needle follow only the
  pointer that took hold.
- That tracing every hint mends a dial is only tested, on all 300, in every order and both
  directions. Page tests mend each radio's first dial by mouse, by touch and by keys alone, and
  trace every hint that ends near a hole.

**Undo**
- It's proved that a drag, an added or removed snip, a remount, a fresh blank or a restored plate is
  exactly one step if it changes the plate, and none if it doesn't. One Undo brings back the plate
  before it. A run of nudges is one step wherever it ends, and Undo and Redo reverse each other.
- When a drag, the selection and Undo are dropped or kept, for a change of dial, a load or another
  tab's work, is only tested.

**Records and the logbook**
- It's proved that a kept change becomes the record exactly when it mends that dial and beats the
  old one, and that it carries the hints taken so far. A dropped change earns none. No change to the
  logbook takes a record away, replaces it with one that isn't better, or gives a hint back.
- It's proved that a change to one dial's plate or hints leaves every other dial as it was. Whether
  a dial is untouched, begun or mended, its record's figures, and which dial comes next are proved.
- It's only tested that each tab keeps its own dial, that a change goes to the one that's out, that
  Restore best is given the record's plate, and that noting where you left off changes no work. So
  are the address, the logbook's total and a radio's tick.

**Copies**
- It's proved that a file with impossible work is refused. A copy of any other logbook is accepted
  by a new game with no question, and gives it all that work. A change of plate, a hint that the
  dial has, a load and adding held work all keep a dial's work possible.
- It's proved that a load gives each dial the plate, hints and record that the rules say, and that a
  record which it brings mends its dial. It finds every snipped or remounted plate that it would
  replace, and changes nothing unless each has been given up, which takes a yes to a question.
- It's only tested that the yes was for those plates, that a copy has other tabs' newest work, and
  that a refused or canceled load leaves the storage and Undo alone. So are the download, reading
  the file, the counts in the question and the message, that Hint gives no more hints than a dial
  has, and that an earlier save's work is possible.

**Saving**
- It's proved that a change is kept if the dial's saved work is what it began from, and that
  otherwise the whole logbook stays as it was.
- It's proved that adding held work replaces no plate on a dial whose saved work has changed since
  the tab last looked, and gives each other held dial the tab's plate. Each gets the better record
  and the higher count of hints, and no tick is lost.
- It's proved that the logbook made from an earlier save has its work, records and ticks, and that
  every other dial is untouched.
- The compiler checks that the page writes to the storage only to save the logbook and to note where
  you left off. It saves the logbook only for a change at the workbench, a hint, a load or an
  earlier save, and never for opening a dial or canceling a drag. Saving a copy writes nothing
  there.
- It's only tested that the page says truly what a change began from and what it last saw saved, and
  that it holds, adds and saves work and shows the notice when it should. Two tabs are compared with
  a plain model, while the storage fills and empties at random. Reading an earlier save, taking it
  in just once and which dial it opens on are only tested too.

## The code

    stet prove --thorough             # proves the claims
    stet test --thorough --scripts    # runs the tests, some of them in Chromium
    stet release                      # writes the site to site/dist

Everything is under site/src. The folder rules/ has the rules and their claims, and no state.

| In rules/ | What it has |
|-|-|
| point, outline, snip, plate, model | The geometry, the moving plate and the six radios |
| overlap, tuning, station, broadcast, advice | The shared area, what's heard, and what to try next |
| dial | A dial, the search that makes it, and its checks |
| handle, gesture | A snip's handles, and the stages of one press |
| workbench, workbench_claims, whole_press | Changes to the plate and Undo, the words of their claims, and proofs about a whole press |
| entry, logbook, logbook_copy, bookmarks | One dial's work, every dial's, a copy of that, and where you left off |
| earlier_save | The save from before the logbook, and how it's taken in |

The files at the top hold the page's state, and the folder views/ draws it.

| At the top | What it has |
|-|-|
| app | The page, and the claims about every handler |
| shelf, address | The dial that's out, and the address that names it |
| workshop, keys, receiver | The workbench that's joined to the shelf, the keys, and the knob |
| saved_work, saved_places | The logbook and the bookmarks in the storage, and what's held when that's full |
| notice | The notice that work couldn't be saved |

A file's tests are beside it. Page tests that span several files are named for their subject:
records, two_tabs, full_storage and earlier_save. What they share is in helpers.tests.

The page uses Stet's look, icons, tabs, dialog, tooltips, shortcuts, toasts, extra/undo and the file
button from uploads. Only a failed save gets a toast, since a refusal has to come and go during a
drag, and the logbook itself has to say what was loaded. It leaves out extra/zoomable and
extra/gestures, since a drag on the mat is a snip and not a pan. The stations are a few buttons in
the dial's order, so they aren't an extra/data_table. Nor is the logbook, which is a grid of buttons
with nothing to sort or filter. Its arrow keys go both across and down, where widgets/list_keys has
one axis.
