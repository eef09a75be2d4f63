# Reviews

The three bugs below have been fixed, and the owner has settled every question. README.md says what
holds today.

## 2027-01-09, at 107c3cc

I played the release build in Chromium, by mouse, keys and emulated touch. I tried no other browser,
real phone or screen reader. These found nothing wrong:
- Every station's overlap on all 300 makers' plates, against a separate sum along rays. They agree
  within 0.1 mm².
- About 1,100 random steps, checking Undo, Redo, Escape, records and the other dials' work, and then
  saving a copy and loading it into a new game.
- A copy of all 300 dials, and files that are reformatted, doubled, deeply nested, out of range or
  huge. Canceling the file chooser, and pressing keys while the question is showing.
- Double clicks and taps on the logbook, its question, Hint and Next radio. Odd addresses, Back
  after another tab's save, and blocked storage.

Places below are millimeters on the mat. On the Wren, snip A is a drag from (−42, 0) to (−11, −66),
and snip B is from (98, −21) to (−11, −66).

### Bugs

**1. After one failed save, a tab can stop saving until it's reloaded, and lose a record unwarned.**
It takes a storage that was full for a while, and a second tab, so it will be rare.
- Input: open the Wren's dial 1 in a new game, and fill the site's localStorage with other keys. Cut
  A, and dismiss "Your changes couldn't be saved on this device." Remove the other keys. In a second
  tab, take a hint on the Wren's dial 2, and close that tab. In the first, cut B, and reload.
- Right: dial 1 has both snips and its record, as it does if the second tab is left out. There's
  room again, nobody else touched that dial, and README.md says that a record lasts in any tab.
  At the least, the page should say that the mend wasn't saved.
- Seen: after B, the page says "Mended!" and "1 of 50 mended", with no notice, even if B is cut over
  a minute later. After the reload, dial 1 is untouched and the total is "0 of 50 mended".
- Also seen: before the reload, the first tab's logbook and its Save a copy both leave out the second
  tab's work, without a word. When the second tab had earned a record, the copy lacked that record.

**2. On a phone, a tap on a snip's number or end can remount the plate.**
- Input: by touch in a window 360 wide, open the Linnet's dial 1 in a new game. Drag from (−50, 18)
  to (−50, −18), and tap (−45, 0). That's inside the circle of the snip's number, on the side toward
  hole 1. `Hand.finger` in a page test shows it too.
- Right: the snip is selected, and the plate stays on hole 5, with "M −29°", "B −67°", "D −82°".
  README.md says that a snip's end or number that's drawn over a hole is picked up instead.
- Seen: the number is picked up as the finger lands. As it lifts, the plate is mounted on hole 1,
  with "M +55°", "B +15°", "D −3°". One Undo takes that back.
- It's the same for a snip from (−49, 0) to (−49, −60), with a tap on its end at (−45, 0). I saw it
  only in a strip a millimeter or two wide, near the rim, and never with a mouse.

### For the owner to decide

1. **Should two tabs' saves be able to erase each other on different dials?** README.md allows that
   one of two saves within a few milliseconds is lost. Letting go of B on dial 1, as another tab
   added a snip on dial 2, lost dial 1's record in 10 tries of 10. That took a script, and one
   player could hardly do it.
2. **Should the page say when it can't read the saved logbook?** With the last five characters cut
   off it, the page opens as a new game, with no notice. The next change moves the old text to the
   key "logbook.unread", which nothing on the page brings back.
3. **Should the notice about a full storage come back?** Once it's dismissed, a mend that can't be
   saved gets none. A load into a full storage says "Loaded 2 dials" beside the notice, and the work
   is gone after a reload.
4. **Should Save a copy warn of a copy that can't be loaded?** I moved a record to another dial in
   the storage, by hand. The logbook believed it, and its copy saved as usual, but was refused whole.
5. **Should the question name the dials, or a load be undoable?** A copy that has only a hint on
   dial 1 asks "Replace the plate on 1 dial?", and then puts a blank in place of snip A for good. If
   A is behind a Fresh blank, nothing is asked, and the Undo that would bring it back is cleared.
   Both are as the ticket says.
6. **Should Shift slow a new snip?** README.md gives it only for adjusting. With Shift held, a 71 mm
   drag on the Linnet, from hole 1 to (−28, −70), cuts nothing, and the note doesn't say why.

## 2027-01-09, at fb8c4a6

This looked where the review above didn't. The code hasn't changed, so its bugs and questions stand.
I played the release build in Chromium, by mouse, keys, and emulated touch and pen. I tried no other
browser, real phone or screen reader. These found nothing wrong:
- A save that was made on the real page from before the logbook, with that page still open in
  another tab, and then carried to another game in a copy. A copy with a byte order mark.
- A tab that Chromium froze while another changed its plate.
- Tags and dial names on all 300 dials' blanks, on every hole, at 360 and 1400 wide. None overlaps
  another or is cut off. The note fits in twelve windows from 320 to 1920 wide.
- Sweeping and changing dial at once, Enter held on Hint, keys after a button is disabled or while
  the logbook is open, and scrolling during a drag.
- A processor slowed six times. Loading 300 dials takes about 3 s, and a nudge after that 0.1 s.
- README.md's gaps in tuning, in a separate model of the rules, on 900 random plates against all of
  their radios' dials. Each station is the clearest where it comes in, and no degree adds over
  179 mm². No maker's plate plays a station in two places.

Places and snips A and B are as above. Snip C is a drag from (70, 10) to (110, −10).

### Bugs

**1. On a small phone held sideways, picking a dial leaves a page that can hardly be scrolled.**
- Input: by touch in a window 700 by 360, which is the ticket's phone on its side, open Logbook in a
  new game and pick dial 47. Swipe down to get back to the note, from pixel (200, 60) to (200, 300).
- Right: the mat is in view, as the ticket asks, and the player can still reach the note, the graph
  and the buttons. The game can't be played without them.
- Seen: the mat is 410 pixels high, and is all that's on the screen. Its top is cut off, with one
  station's tag. The swipe doesn't scroll. It cuts a snip, and Undo is off the screen.
- Even a swipe in the 12 pixel margin beside the mat goes to the mat. With a fingertip 24 pixels
  across, the only swipes that scrolled began in the screen's leftmost pixel or its bottom 8. It's
  the same at 667 by 375. From 740 wide the margins do scroll, though the mat still doesn't fit.

### For the owner to decide

1. **Should an unsteady tap on a snip's number move it?** A tap is how a snip is selected, and a
   hole forgives an unsteady one. Cut A and B on a phone 360 wide, and tap snip 1's number with a
   slip of one pixel to the right. The three ticks become "K +2°", "B +2°", "W +1°". A mouse that
   slips one pixel unmends it too. The record stays.
2. **Should a drag that runs off the mat keep its direction?** From (−11, −66) to (−42, 0) gives
   "K ✓". Carrying on along the same line to (−57.5, 33) swings the cut, and gives "K −8°". The mat
   shows that before it's let go. On a phone, the swing begins about 20 pixels below the plate.
3. **Should a snip that's drawn from edge to edge slide outward?** On the Wren, drag from (−118, 20)
   to (40, −120). Shallower is enabled but does nothing, nor does dragging the number up and left,
   and the note doesn't say why. Its ends can still be moved.
4. **Should Deeper ever give metal back?** With an end selected it swings the snip, though its tip
   says "Cut 0.1 mm deeper". Drag from (−42, 0) to (−34, −17), click the end at (−42, 0), and press
   Deeper ten times. The plate gains 2 cm², and "W −44°" becomes "W −47°".
5. **Should Tab change which snip the buttons act on?** Cut A and C, select snip 1, Tab on to Remove
   and press Enter. Snip 2 is removed, since each handle is selected as Tab passes it. So tabbing
   forward to Deeper or Shallower always gets the last snip's end. Delete and the arrow keys work.
6. **Should a pinch on the mat cut?** It doesn't zoom, and the first finger's path becomes a snip.
7. **Should the note grow with large text?** With the browser's font at 24 pixels, in a window 360
   wide, the Linnet's first note loses half of its first and last lines.
