# Reviews

Bugs 1, 2, 6 and 8 have since been fixed, and so have the gaps about a renamed roll's old name and
about other summary lines. The rest are open.

## 2027-01-09, at 6b34bb0

**What I tried,** all in Chromium, on the built site:

- About 40 odd pastes and CSV files, and 70 odd names, of which 49 went out in the list of bands and
  were pasted back.
- 1,560 random steps of releasing, cutting, taking back, renaming, moving, regrouping, Undo and reload.
  After each, a separate program checked the tolerance, the total meters and the cutting list.
- Dragging, double clicks, two tabs, full storage, a save cut short, and the edges of the tolerance,
  the length and the garments.
- Lots of 1,000 rolls with 200 orders, where the slowest step took about 3 s.

No proved rule failed, and I found no bug in renaming itself.

"The small lot" is `a 40 60 0 0`, `b 30 59.6 0 0`, `c 50 59.2 0 0`, `d 60 50 0 0`, `e 25 49.5 0 0` and
`x 99 55 0 0`, under CIE76 at 1.00, with Coats 40 × 2.5 m, Vests 40 × 2 m and Caps 30 × 0.5 m.

### Bugs, worst first

**1. A Total line that counts the rolls comes in as a roll, and is promised to an order.** On an empty
board, with one order for Coats, 60 × 2.5 m, paste:

    Lot,Roll,Length (m),L*,a*,b*
    L7,R1,50,40.0,1,2
    L7,R2,50,40.2,1,2
    Total,2,100,40.1,1,2

- Right: line 4 is reported, and Coats is 50 m short. There are only 100 m, and README.md says that a
  Total line is left out.
- Seen: nothing is reported, and the preview has a new roll called 2, of 100 m. It joins band A, and
  the cutting list gives Coats R2 0–50 and 2 0–100.

**2. Line numbers are taken for names, so a second sheet overwrites the first one's rolls.** On an
empty board, paste the first sheet, accept band A, and paste the second:

    No.,Roll tag,Length,L*,a*,b*        No.,Roll tag,Length,L*,a*,b*
    1,T-88,50,40,1,2                    1,T-90,20,70,1,2
    2,T-89,60,40.2,1,2                  2,T-91,30,70.2,1,2

- Right: four rolls, T-88 to T-91, as there are if the heading says just Roll. README.md says that
  names come from "a column such as Roll" before No.
- Seen: the rolls are called 1 and 2, and the second preview marks them "Measured again". The page says
  "Added 2 rolls", and still has two. The first 110 m are gone, and the accepted band A now holds a
  shade that's 30 lighter. It's the same under `No.,Roll Nr`, `No.,Roll Ref` and `#,Tag`.

**3. Valid CSV lines are refused for what their notes say.** Drop this file on the paste dialog:

    Roll,Length,L*,a*,b*,Note
    R1,50,40,1,2,"streak; recheck"
    R2,50,40,1,2,ok; passed
    R3,50,40,1,2,see rolls 4 5 6
    R4,50,40,1,2,ok

- Right: four rolls, since every line has its heading's six cells.
- Seen: only R4. The others are reported with a reason that's untrue, and no help in mending them: "It
  has 2 values, and needs 6", or 5 values for R3.

**4. A name that a spreadsheet reads as a date is downloaded without its '.** In the small lot, rename
a to `MAR-12`, and download the bands and the cutting list.

- Right: `'MAR-12`. README.md says that a name which a spreadsheet would change has a ' before it.
- Seen: `MAR-12` in both files. `MAR12`, `SEPT1` and `Oct 3` are bare in the list of bands too, while
  `3-4` has its '. There's no spreadsheet here to try, but `stet doc csv.Writer.for_people` says that
  MAR12 is read as a date. Pasted back as `12-Mar`, the roll is previewed as a new one.

**5. Releasing one order clears the warning about another's slip.** In the small lot, release Caps, take
it back and remove it. Add Hats, 5 × 1 m, and release that.

- Right: "Caps is no longer released, so its slip mustn't be cut from" stays. README.md lists what ends
  such a warning, and none of it has happened to Caps.
- Seen: the warning goes as Hats is released.

### For the owner to decide

README.md admits the first six, or implies them. I saw each, and each could hurt a user.

- **Releasing an order can cost another its fabric,** with no warning, since the search for room starts
  again and may give up. Take bands of 600, 220, 400, 470 and 520 m, and orders for 50, 160, 80, 140,
  70, 150, 170, 210, 210, 180, 50, 120, 160, 230 and 230 m. All are planned. Release the last, and the
  one above it reads "No room was found", though its room is still there. With 8 random bands and 30
  orders, more than they could fill, releasing from the top dropped a planned order in 12 of 30 trials.
- **After a rename, the lab's old sheet counts that roll twice.** Rename d to D-17, and paste the small
  lot again. Band B has both, and 145 m where there are 85. It brings back cut fabric too: release
  Coats, rename a, mark Coats as cut and paste the lot, and a is back with its 40 m. The preview says
  only "New". The ticket's own case, a mistyped name, leads straight here.
- **A stale slip can be left with no warning.** Release Caps and Coats, and mark Coats as cut, so that
  Caps moves from c 30–45 to c 0–15. The warning is lost at a reload, or by Take back on Caps and then
  Undo. Another tab never shows such a warning. And two cutting lists can promise the same meters.
- **Other summary lines come in as rolls,** unreported: Grand Total, Avg, Min, Max, Std Dev and `Total :`.
- **Other units can be read as meters,** unreported: cm, kg or Y in a Unit column, and even yd there if
  the heading says "Length (m)".
- **Some losses are for good after a reload.** Clear everything doesn't ask first. A partly cut roll
  that's removed can't be pasted back under its name, even at its true length.
- **Of two files dropped together, only the last is read,** and the page doesn't say so.
- **A move from a roll's dialog drops a name or length that was typed there,** and doesn't say so.

## 2027-01-09, a second review, at ed024c6

The code is the same as above, so those five bugs are still open, and aren't repeated here.

**What I tried,** all in Chromium, on the built site, and mostly where the first review didn't look:

- About 55 more pastes and CSV files, with spare columns, line breaks in cells and names that look alike.
- Where a card lands, by mouse, keyboard and touch, and what a screen reader is given to say. Undo in
  the middle of a drag, the slider, 205 changes and then Undo, and Back after another tab's change.
- The tolerance and the garments in English, German, French and Arabic browsers, the slips' file names,
  sorting the table of rolls, and a phone's width.
- 150 random lots, under all three formulas, against a separate program. All 2,708 distances shown
  were right, no band was outside its tolerance, and no unmatched roll had a band or a partner. Of 357
  small bands, all but one were in the smoothest order.
- 150 lists of 15 to 45 orders, built to fit with 5% or 10% to spare. Room was found for all.
- 1,000 rolls as one band, as one pile, and under 400 orders. The slowest step took about 3.5 s.

No proved rule failed.

### Bugs, worst first

**6. Columns headed A and B are read as a\* and b\*, so rolls of different colors share a band.** On an
empty board under CIE76 at 1.00, with one order for Coats, 40 × 2.5 m, open this file. A and B count
each roll's faults by class.

    Roll,Length (m),A,B,L*,a*,b*
    R1,50,0,0,40,1,2
    R2,50,0,0,40,9,-20

- Right: both rolls are unmatched, as they are without those two columns, since they're ΔE 23.41 apart.
  Or else the paste is refused, as one with two whole sets of readings is.
- Seen: nothing is reported, and both come in with a\* 0 and b\* 0. They make band A, "Widest pair
  ΔE 0.00", which can be accepted, and the cutting list gives Coats both. A column headed L before L\*
  is likewise read as the lightness.

**7. Names that look the same on the page are two rolls, so fabric is promised twice.** On an empty
board, with one order for Coats, 60 × 2.5 m, paste the first two lines, with tabs between the cells.
Then paste the third, whose name has a no-break space (U+00A0), as text from a web page or an email may.

    R 1    50    40    1    2
    R 2    50    40    1    2
    R 1    50    40    1    2

- Right: the third is a new measurement of R 1, or is reported, as `r 1` is. Coats is 50 m short.
  README.md leaves names that differ to the preview, but these can't be told apart there.
- Seen: it comes in as new, and two cards read "R 1". The cutting list gives Coats R 1 0–50, R 2 0–50
  and R 1 0–50. It's the same with two spaces in the name. Either spelling also gets past "R 1 has been
  cut for Coats", and the roll's dialog lets R 2 be renamed to the one with two spaces. One paste also
  takes `É1` twice, if its accent is encoded in two ways, and `R 1` again with a zero-width space.

**8. A card that's dropped on the word "Unmatched" becomes a band, and is promised to an order.** In the
small lot, in a window of 1280 × 800, drag c to the middle of the Unmatched heading, and let go.

- Right: c is unmatched, and no order is cut from it, as when it's dropped a little lower. The pointer
  is inside the Unmatched box, and 30 px below the New band box.
- Seen: c becomes band B, the old B becomes C, and the cutting list gives Caps c 0–15. The only sign
  beforehand is a faint gap in New band. About the top 20 px of the Unmatched box do this.

**9. A cell with a line break in it is read as two lines.** Open this valid CSV file, which is what a
spreadsheet writes for a cell of two lines:

    Roll,Length (m),L*,a*,b*
    "R1
    rewound",50,40,1,2
    R2,50,40,1,2

- Right: a roll with R1 in its name, or else that whole row is left out. README.md says that a line
  that's reported adds no roll.
- Seen: "Line 2: It has 1 value, and needs 5", and yet its 50 m are read, as a roll called `rewound"`.
  A two-line note before the numbers loses its roll, with two untrue reasons. A heading whose "Length"
  has "(m)" on a second line stops the whole file, with "The heading needs columns called Length".

**10. A screen reader is told the wrong band after a drop.** In the small lot, press Space on x's
handle, then Left to reach New band, and Space.

- Right: "Band B", which is where x now is.
- Seen: the live region says "Dropped x, 1 of 1 in Band C", though C has d and e. Taking a to New band
  also says Band C, and it's in A. A refused move says "Dropped c, 3 of 3 in Band B" beside the refusal.

### For the owner to decide

I saw each of these, and each could hurt a user. README.md admits the first two.

- **Pasting a nameless sheet again brings back just the fabric that was cut.** Paste the small lot's
  first five lines without their names, release and cut Coats, and paste them again. The two uncut rolls
  are reported, and the other three come in as Roll 6 to Roll 8, with 120 m where 20 are left. SPEC.md
  speaks only of lengths and readings, so a lab may well have no names.
- **A roll that could fill an order by itself isn't offered.** With one roll of 500 m, an order for
  100 m reads "There's no band to cut it from". The order doesn't say that a band of one would do.
- **Once the sample has been touched, real rolls are mixed into it.** Rename one of its rolls, and the
  page stops calling it a sample. A paste then starts at "Add them, and propose bands again", and a real
  roll of that shade joins the made-up ones in band A.
- **Release can hold other fabric than was on the screen.** In the small lot, type 10 as the tolerance,
  and with no Enter click Release on Vests, which shows d and e. It holds c 30–50 and x 0–60.
- **Two orders can have one name.** Their lines in the cutting list then read as one order cut from
  two bands, and "Coats is no longer released" doesn't say which slip is meant.
- **Some doubtful lengths are read, unreported.** `R1;1.200;40;1;2` is 1.2 m, though the sheet's other
  lines have decimal commas. Under `Roll,Length (m),L*,a*,b*,Note`, the line `R1,52,5,40,1,2`, meant as
  52.5 m, is 52 m with L\* 5, a\* 40 and b\* 1.
