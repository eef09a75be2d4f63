# Cut the Tuning Plate

An old radio tunes by turning one metal plate across another, and more overlap gives a lower
frequency. You inherit one whose stations are all bunched at one end of the dial. Snip and remount
the moving plate until each station comes in at its printed mark.

It's a web page of HTML and SVG, written in Stet. Stet's pages are experimental, and this one has
only been tried in Chromium.

    stet run --watch                  # serves it on port 8080
    stet prove --thorough             # proves the claims
    stet test --thorough --scripts    # runs the tests, some of them in Chromium
    stet release                      # writes the site to site/dist

## How to play

- **Snip** by dragging a line across the plate. The graph bends as you drag, and you want its curve
  to pass through every ring. Work from the left, since only the metal before a station's line
  counts toward its mark. A drag can begin on any hole, and once it's 12 mm long it does what one
  from the bare mat does. A snip's end or number that's drawn over a hole is picked up instead.
  If you begin at the mat's edge or finish off it, the snip's ends are brought in along your line.
- **Adjust** a snip by its number or by either end. A press there only selects it, until the pointer
  has been more than 8 pixels from where it went down by finger, or 3 by anything else. From then on
  it's a drag, measured from where it went down. For the last degree, hold Shift, which moves it
  from the first pixel, or use the arrow keys, or Deeper and Shallower.
- **Remount** the plate by clicking or tapping another hole, or with Enter or Space. Every radio but
  the first has five. The click can be unsteady, but once the pointer has been 12 mm from where it
  went down, or the press is canceled, that press never remounts the plate. Nor does one that picks
  up a snip, so tap the hole clear of the snip's circle.
- **Listen** by turning the knob, dragging the needle, pressing Sweep or picking a station's card.
  The broadcasts are pictures and captions, and the page makes no sound.
- **Hint** shows one of the snips that the dial's maker made, and the maker's hole. A snip that's
  dragged to have both ends within 3 mm of a hint's line slips onto it, or onto the nearer if there
  are two. One that's nudged doesn't.
- **Trace** a hint by dragging along it, in either direction. A drag traces a hint when it's at
  least 12 mm long, and both begins and ends within 3 mm of a shown hint's line that no snip lies
  along yet. It makes a new snip on that line, even if it began on another snip's end or number, or
  on a hole. If the snip is refused, the note says why and the plate stays as it was. Every other
  drag from an end or a number moves that snip, and so does one that begins there with Shift held.
  The T key traces the first shown hint that has no snip.

There are six radios, each with 50 dials. Each dial keeps its own plate, hole and hints in the
browser, so leaving one throws nothing away. Hints are never given back.

- **A record** is a dial's best mend. Any change that's kept and leaves the dial mended offers that
  plate, with the hints taken on the dial so far. Fewer hints is better, and then fewer snips, and
  only a better record replaces the old one. **Restore best** puts its plate back, as one Undo step.
- **Logbook** shows the radio's 50 dials, each untouched, begun or mended, and opens the one that
  you pick, with the mat in view. Begun means no record, but a hint or a plate that isn't the blank
  on its starting hole. On a phone's side, the whole mat fits, and a swipe beside it scrolls.
- **Save a copy**, in the logbook, downloads `tuning-plate-logbook.json`, with the plates, holes,
  hints, records and ticks of all six radios.
- **Load a copy** takes such a file's work in. Each dial that's begun or mended there gets the
  copy's plate and hole. It keeps the higher count of hints and the better of the two records. Other
  dials are left alone, and no tick is lost. It asks first if a different plate would replace one
  that you've snipped or remounted. The same dial stays out, and Undo is cleared only if its work
  has changed.
- **Another dial** and **Next dial** go to the next dial that has no record, going round after 50,
  or to the next number if the other 49 all have one.
- **If the storage is full,** a notice says so, and the tab holds your work. Once there's room, its
  next change saves all of that, and keeps what other tabs saved meanwhile. Until then, its logbook
  and Save a copy have both. Where both changed one dial, the saved plate stays, with the better
  record and the higher count of hints. A dismissed notice returns whenever a new record or a load
  can't be saved.
- **The address** names the dial that's out, as in `?radio=curlew&dial=17`, so you can send it to a
  friend. Each tab has its own. An address that names no dial opens where you left off.

## The rules that it keeps

The proofs are about the rules' code, chiefly the *workbench*, which turns presses and keys into
changes to the plate, and the *logbook*, which holds every dial's work. Two gaps apply throughout.
- **The page around the rules is only tested:** that each key, button and pointer event reaches the
  right rule and makes the change that it should, what's drawn, the knob, and that the page stores
  just what the rules give it and reads that back.
- **The browser's storage can lose work, even a record.** If two tabs save within a few
  milliseconds, even on different dials, one save may be lost. A saved logbook that can't be read
  gives a new game, with no notice, and one that's edited by hand is believed. Work that a tab is
  holding for want of room is lost if that tab is closed or reloaded.

**Tuning depends only on the area that the two outlines really share.** The plate is clipped against
the fixed plate at each whole degree, and the code that tunes is given only those areas.
- Proved: the frequency is 1600 kHz / √(1 + overlap / stray), rounded down, where the stray is the
  dial's allowance for its wiring. So more overlap never gives a higher frequency.
- Only tested: the areas themselves, against sums worked by hand and against a plain model that adds
  up thin rows, on generated plates. They're computed in floating point, and rounded to 0.01 mm².

**The broadcast that's heard is the clearest one.**
- Proved: no station is clearer than the one that's picked, its clarity is its own, and a station is
  picked whenever any gets through. Clarity never falls as the overlap nears a station's.
- Proved: a station gets through at the degree where it comes in, as long as the overlap starts at
  nothing and no degree adds over 195 mm². That plates keep to those two conditions is only tested.
- Only tested: that it's also the clearest there, on all 300 dials, with the blank and the maker's
  plate.

**Each station is matched to exactly one whole-degree mark.**
- Proved: a station comes in at just one degree, or at none if the plates never share enough. No
  plate makes two stations swap places. A dial counts as mended exactly when every station comes in
  at its own mark, and a card's degrees early or late are the real difference.
- Checked each time a dial is made: the printed marks are at least 20° apart, and the maker's
  overlap climbs by at least 8 mm² from the degree before each to the degree after. It's proved that
  a dial which fails either check is never used.

**Every dial is generated from a plate that can be cut from the supplied blank.** A plate is kept as
a blank, a hole and a list of snips, for the maker as for the player.
- Proved: no plate, even one that's loaded from storage, has more than 12 snips or one that fails
  the test for clearing the spindle. That test's geometry, and the outline that the snips leave, are
  only tested.
- Checked each time a dial is made: the maker's plate mends it, and the uncut blank brings every
  station in early, within 60°. It's proved that a dial which fails that check is never used.
- Only tested: that the search finds a dial at all. A test makes all 300 and cuts each maker's plate
  again, and a page test mends each radio's first dial with the pointer.

**A saved plate always meets the dial that it was cut for.** A save holds only the dial's serial
number, so the dials, blanks, holes and fixed plates mustn't change.
- Only tested: all 300 dials against fingerprints, and each blank, hole and fixed plate against its
  measurements. Page tests load a save that's written out, and each of the 300 makers' plates.

**No tab saves over work that it hasn't seen.** A frozen tab misses other tabs' saves. If it has
missed one for its dial, its next change is dropped, and it shows the newer work.
- Proved: a change is kept if the dial's saved plate, hints and record are what the change began
  from, and otherwise the whole logbook stays as it was.
- Proved: adding a tab's held work to the saved logbook replaces no plate on a dial whose saved work
  has changed since that tab last looked. Each other dial that it holds gets the tab's plate.
- Checked by the compiler: the page writes to the storage only to save the logbook, and to note
  where you left off.
- Only tested: that the page says truly what a change began from, and what it last saw saved.

**No record is lost to a full storage without a notice.**
- Proved: when held work is added to the saved logbook, each dial gets the better of the two records
  and the higher count of hints, and no tick is lost.
- Only tested: the notice, and that the page holds, adds and saves the work when it should. Two tabs
  are compared with a plain model, while the storage fills and empties at random.

**One press on a hole cuts or remounts, or does neither, but never both.** A snip that begins there
leaves every other snip as it was, and one Undo takes it back.
- Proved: both of those, for a press that picks up no snip's end or number. It doesn't remount if
  the pointer has ever been 12 mm from where it went down, or after Escape.
- Proved: a line of 12 mm or more that's drawn from a hole or the bare mat offers a new snip, or
  else a reason why not. With Shift held, the line is only an eighth as long as the drag.
- Proved: a click on a hole mounts the plate, if the press stayed within 12 mm and changed nothing,
  and the hole hasn't been snipped off.
- Only tested: what a press lands on, that a good snip isn't refused, and that it begins at the very
  point that was pressed, as it would from the bare mat.
- Only tested: that the browser's click comes straight after its own press, and that a press that's
  canceled in another way, as by another tab's save, doesn't remount.

**A tap on a snip changes neither the plate, its hole nor Undo.**
- Proved: a press that picks up an end or a number is a tap, until the pointer has been further away
  than its slack, or has moved with Shift held. Letting go of a tap changes none of those three.
- Proved: such a press never remounts, tap or drag, even if the browser gives its click to a hole.
- Only tested: what a press picks up, that the slack is 8 or 3 pixels, and how far a drag moves the
  snip.

**A new snip that no hint guides lies along the line that was dragged.**
- Only tested: on generated drags that end on or off the mat, and by mouse and finger on the page,
  where the stroke that shows it does too.

**Tracing a hint never moves or removes another snip, and one Undo takes it back.**
- Proved: while a drag traces a hint, the plate that it offers has every earlier snip unchanged, and
  exactly one more unless that's refused.
- Proved: any other drag at most adds one snip if it began on the mat or a hole, and moves only its
  own snip if it began on an end or a number.
- Proved: the T key at most adds one snip, and leaves the others and the hole as they were.
- Only tested: measuring a drag against a hint, finding the end or number under the pointer,
  noticing Shift, and that the new snip is allowed and lies on the hint's line.

**Letting go keeps the plate that was shown, Escape changes nothing, and one Undo takes one change
back.**
- Proved: when the pointer that began a drag lets go, the plate becomes the one that the drag
  offered. A second finger on the mat can't take over, move, finish or cancel a drag, even by
  tapping a hole.
- Proved: Escape ends a drag, and leaves the plate, Undo and Redo as they were, even if the pointer
  then moves and lets go.
- Proved: a drag, an added or removed snip, a remount or a fresh blank is exactly one step if it
  changes the plate, and none if it doesn't. One Undo brings back the plate before it. A run of
  nudges to one end or number is one step, wherever it ends, and Undo and Redo reverse each other.
- Checked by the compiler: the page saves work only for a change at the workbench, for a hint, to
  load a copy, or to take in an earlier save. Canceling a drag saves no plate.
- Only tested: that a drag, the selection and Undo are dropped when you change dial or another tab
  changes the plate, and that the knob and the needle follow only the pointer that took hold.

**A record is true and lasts.** Its plate mends that very dial, and nothing that's done on the page,
in any tab, loses it or makes it worse, apart from the storage's gaps above.
- Proved: a kept change to the plate becomes the record exactly when it mends that dial and beats
  the old record, and it carries the hints that were taken so far. A dropped change earns none.
- Proved: no change to the logbook takes a record away, replaces it with one that isn't better, or
  gives a hint back. That includes loading a copy, and a record that comes from one mends its dial.
- Proved: whether a dial is untouched, begun or mended, with its record's figures, and which dial
  comes next. Restoring a plate is one Undo step.
- Only tested: that Restore best is given the record's plate, the logbook's total, and a radio's
  tick.
- Not covered: a false record that's written into the storage by hand is believed. A copy of that
  logbook saves, but is refused on loading.

**A copy that's loaded into a new game gives every dial exactly the plate, hole, hints and record
that it had, and every radio its tick.**
- Proved: the saved text is accepted and does that, with no question asked, for any logbook whose
  work is possible. That means plates that can be cut, records that mend their dials, and hints
  that were there to take. A file with impossible work is refused.
- Proved: a change of plate, a hint that the dial has, a load and adding held work all keep a dial's
  work possible.
- Only tested: that the copy has other tabs' newest work, the download, reading the chosen file,
  that Hint gives no more hints than a dial has, and that an earlier save's work is possible.

**A load replaces no snipped or remounted plate unasked. Saving a copy changes nothing, and neither
does a load that's refused or canceled.**
- Proved: a load gives each begun or mended dial of the copy its plate, the higher count of hints
  and the better record, and leaves every other dial as it was.
- Proved: a load finds every snipped or remounted plate that it would replace, and changes nothing
  unless each has been given up. The page gives none up until a question has had a yes.
- Checked by the compiler: saving a copy never writes to the storage.
- Only tested: that the yes was for those plates, the counts in the question and the message, that
  a refused or canceled load leaves the storage and Undo alone, and when a load clears Undo.

**Nothing that's done on one dial changes another's plate, hints or record,** and opening a dial
changes none at all.
- Proved: a change to one dial's plate or hints leaves every other dial's work as it was.
- Checked by the compiler: opening a dial never saves the logbook.
- Only tested: that a change goes to the dial that's out, that noting where you left off changes no
  work, reading and writing the address, and that a tab keeps its dial and its Undo while another
  works on a different dial.

**A save from before the logbook still opens.** Each radio's plate, hole and hints become those of
the dial that it was on, and a plate that mends that dial becomes its record. A radio keeps its
tick, which counts for nothing in the logbook.
- Proved: the logbook that's made from such a save has that work, those records and those ticks, and
  every other dial is untouched.
- Only tested: reading the save, that it's taken in just once, and which dial it opens on.

**From a blank on the maker's hole, tracing every hint from end to end mends the dial.**
- Only tested: on all 300 dials, in every order and both directions. Page tests trace each radio's
  first dial, and every hint that ends near a hole, by mouse and by touch. They also mend each
  first dial by keys alone.

## Where the brief was silent

- A snip is a straight cut right across the plate, and must leave 8 mm round the spindle. It can be
  moved or removed afterward, which gives the metal back.
- A station comes in where the sweep from 0° first reaches its overlap, at the whole degree whose
  overlap is nearer, or the later one in a tie. If a plate brings the overlap back down, as the
  Starling's blank does on a few dials, the station can be heard again there. It has one printed
  mark and only its first place counts, so that doesn't stop the dial from being mended.
- A station fades over at least 100 mm² either side of its overlap, so the knob can't step over it.
- The bench is the mat without its outer 6 mm, and a snip's ends lie on it. A new snip that no hint
  guides is refused if less than 12 mm of the drag is on the bench.
- A hint's line runs on past its dashes, as a snip's does. A traced snip's ends are the drag's, or
  the hint's own if the drag's would be off the bench or under 12 mm apart once they're on the line.
- The holes are treated as points, and take nothing from the area.
- Any plate that puts the stations on their marks will do. It needn't be the maker's.
- A radio keeps its tick once any of its dials has been mended, with or without hints.
- Fresh blank doesn't ask, since one Undo takes it back.
- Undo lasts until you change the radio or the dial, reload, load a copy that changes its work, or
  work on the same dial in another tab. It keeps 1,000 steps. Picking the dial that's already out
  doesn't clear it.
- Where you left off is the dial that was last opened or worked on, in any tab. A radio reopens
  where this tab left it, or if it hasn't had that radio out since it loaded, where any tab did.
- Opening the logbook cancels a drag. In it, Tab, the arrow keys, Home and End move among the dials.
- Restore best is beside the dial's name, and isn't shown unless it's offered.
- An earlier save is copied once, and left where it was. Work that's done after that, in a tab which
  still runs the earlier page, isn't taken in, and can't harm the logbook.
- If a copy's record is only as good as the one that's here, the one that's here stays. So does a
  saved record, against one that a tab was holding.
- Opening a dial isn't a change, so it doesn't save held work. Taking a hint is one, so another
  tab's hint is enough for that dial's saved plate to replace a held one.
- A file is refused whole if it holds work that the game couldn't have saved: a plate that can't be
  cut, a record that doesn't mend its dial, more hints than a dial has, or a record with more hints
  than were taken.
- If another tab snips or remounts a plate while "Replace the plates?" is showing, and the copy
  would replace that too, agreeing loads nothing yet, and it asks again with the new count.
- A killed browser may lose its last minute of saves.
- The browser decides what's a tap. A finger that slides too far for one, but less than 12 mm,
  neither cuts nor remounts. One that's a pixel or two outside a snip's circle may go to the snip.

## Limits

The storage's limits are given above, under the rules that it keeps.

- A load's question names no dials, and a load can't be undone.
- Shift slows a new snip too, to an eighth of the drag.
- A pinch on the mat doesn't zoom. The first finger's path is a drag.
- A snip won't slide any further once an end is at the bench's edge, and the note doesn't say why.
- With an end selected, Deeper and Shallower move only that end, so Deeper can give metal back.
- Tab selects each number or end that it passes, so the buttons act on the last of those.
- Very large text can overflow the note.

## The code

- site/src/rules has the geometry, the tuning, the dials, the workbench, the logbook and its copy,
  with their claims. It has no state.
- site/src/shelf.stet has the saved work and the dial that's out, which address.stet names.
  workshop.stet joins the workbench to it, and receiver.stet has the knob. The claims about every
  handler are in app.stet.
- site/src/views draws them.

It uses Stet's look, icons, tabs, dialog, tooltips, shortcuts, toasts, extra/undo and the file
button from uploads. Only a failed save gets a toast, since a refusal has to come and go during a
drag, and the logbook itself has to say what was loaded. It leaves out extra/zoomable and
extra/gestures, since a drag on the mat is a snip and not a pan. The stations are a few buttons in
the dial's order, so they aren't an extra/data_table. Nor is the logbook, which is a grid of buttons
with nothing to sort or filter. Its arrow keys go both across and down, where widgets/list_keys has
one axis.
