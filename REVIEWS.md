# Reviews

## 2027-01-09, at 107c3cc

I played the release build in Chromium, by mouse, keys and emulated touch. I tried no other browser,
real phone or screen reader. These found nothing wrong:
- Every station's overlap on all 300 makers' plates, against a separate sum along rays. They agree
  within 0.1 mm².
- About 1,100 random steps, checking Undo, Redo, Escape, records and the other dials' work, and then
  saving a copy and loading it into a new game.
- A copy of all 300 dials, and files that are reformatted, doubled, deeply nested, out of range or
  huge. Canceling the file chooser, and pressing keys while the question is showing.
- Double clicks and taps on the logbook, its question, Hint and Next radio. Odd addresses, Back
  after another tab's save, and blocked storage.

Places below are millimeters on the mat. On the Wren, snip A is a drag from (−42, 0) to (−11, −66),
and snip B is from (98, −21) to (−11, −66).

### Bugs

**1. After one failed save, a tab can stop saving until it's reloaded, and lose a record unwarned.**
It takes a storage that was full for a while, and a second tab, so it will be rare.
- Input: open the Wren's dial 1 in a new game, and fill the site's localStorage with other keys. Cut
  A, and dismiss "Your changes couldn't be saved on this device." Remove the other keys. In a second
  tab, take a hint on the Wren's dial 2, and close that tab. In the first, cut B, and reload.
- Right: dial 1 has both snips and its record, as it does if the second tab is left out. There's
  room again, nobody else touched that dial, and README.md says that a record lasts in any tab.
  At the least, the page should say that the mend wasn't saved.
- Seen: after B, the page says "Mended!" and "1 of 50 mended", with no notice, even if B is cut over
  a minute later. After the reload, dial 1 is untouched and the total is "0 of 50 mended".
- Also seen: before the reload, the first tab's logbook and its Save a copy both leave out the second
  tab's work, without a word. When the second tab had earned a record, the copy lacked that record.

**2. On a phone, a tap on a snip's number or end can remount the plate.**
- Input: by touch in a window 360 wide, open the Linnet's dial 1 in a new game. Drag from (−50, 18)
  to (−50, −18), and tap (−45, 0). That's inside the circle of the snip's number, on the side toward
  hole 1. `Hand.finger` in a page test shows it too.
- Right: the snip is selected, and the plate stays on hole 5, with "M −29°", "B −67°", "D −82°".
  README.md says that a snip's end or number that's drawn over a hole is picked up instead.
- Seen: the number is picked up as the finger lands. As it lifts, the plate is mounted on hole 1,
  with "M +55°", "B +15°", "D −3°". One Undo takes that back.
- It's the same for a snip from (−49, 0) to (−49, −60), with a tap on its end at (−45, 0). I saw it
  only in a strip a millimeter or two wide, near the rim, and never with a mouse.

### For the owner to decide

1. **Should two tabs' saves be able to erase each other on different dials?** README.md allows that
   one of two saves within a few milliseconds is lost. Letting go of B on dial 1, as another tab
   added a snip on dial 2, lost dial 1's record in 10 tries of 10. That took a script, and one
   player could hardly do it.
2. **Should the page say when it can't read the saved logbook?** With the last five characters cut
   off it, the page opens as a new game, with no notice. The next change moves the old text to the
   key "logbook.unread", which nothing on the page brings back.
3. **Should the notice about a full storage come back?** Once it's dismissed, a mend that can't be
   saved gets none. A load into a full storage says "Loaded 2 dials" beside the notice, and the work
   is gone after a reload.
4. **Should Save a copy warn of a copy that can't be loaded?** I moved a record to another dial in
   the storage, by hand. The logbook believed it, and its copy saved as usual, but was refused whole.
5. **Should the question name the dials, or a load be undoable?** A copy that has only a hint on
   dial 1 asks "Replace the plate on 1 dial?", and then puts a blank in place of snip A for good. If
   A is behind a Fresh blank, nothing is asked, and the Undo that would bring it back is cleared.
   Both are as the ticket says.
6. **Should Shift slow a new snip?** README.md gives it only for adjusting. With Shift held, a 71 mm
   drag on the Linnet, from hole 1 to (−28, −70), cuts nothing, and the note doesn't say why.
