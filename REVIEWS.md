# Reviews

## 2027-01-09, at 6b34bb0

**What I tried,** all in Chromium, on the built site:

- About 40 odd pastes and CSV files, and 70 odd names, of which 49 went out in the list of bands and
  were pasted back.
- 1,560 random steps of releasing, cutting, taking back, renaming, moving, regrouping, Undo and reload.
  After each, a separate program checked the tolerance, the total meters and the cutting list.
- Dragging, double clicks, two tabs, full storage, a save cut short, and the edges of the tolerance,
  the length and the garments.
- Lots of 1,000 rolls with 200 orders, where the slowest step took about 3 s.

No proved rule failed, and I found no bug in renaming itself.

"The small lot" is `a 40 60 0 0`, `b 30 59.6 0 0`, `c 50 59.2 0 0`, `d 60 50 0 0`, `e 25 49.5 0 0` and
`x 99 55 0 0`, under CIE76 at 1.00, with Coats 40 × 2.5 m, Vests 40 × 2 m and Caps 30 × 0.5 m.

### Bugs, worst first

**1. A Total line that counts the rolls comes in as a roll, and is promised to an order.** On an empty
board, with one order for Coats, 60 × 2.5 m, paste:

    Lot,Roll,Length (m),L*,a*,b*
    L7,R1,50,40.0,1,2
    L7,R2,50,40.2,1,2
    Total,2,100,40.1,1,2

- Right: line 4 is reported, and Coats is 50 m short. There are only 100 m, and README.md says that a
  Total line is left out.
- Seen: nothing is reported, and the preview has a new roll called 2, of 100 m. It joins band A, and
  the cutting list gives Coats R2 0–50 and 2 0–100.

**2. Line numbers are taken for names, so a second sheet overwrites the first one's rolls.** On an
empty board, paste the first sheet, accept band A, and paste the second:

    No.,Roll tag,Length,L*,a*,b*        No.,Roll tag,Length,L*,a*,b*
    1,T-88,50,40,1,2                    1,T-90,20,70,1,2
    2,T-89,60,40.2,1,2                  2,T-91,30,70.2,1,2

- Right: four rolls, T-88 to T-91, as there are if the heading says just Roll. README.md says that
  names come from "a column such as Roll" before No.
- Seen: the rolls are called 1 and 2, and the second preview marks them "Measured again". The page says
  "Added 2 rolls", and still has two. The first 110 m are gone, and the accepted band A now holds a
  shade that's 30 lighter. It's the same under `No.,Roll Nr`, `No.,Roll Ref` and `#,Tag`.

**3. Valid CSV lines are refused for what their notes say.** Drop this file on the paste dialog:

    Roll,Length,L*,a*,b*,Note
    R1,50,40,1,2,"streak; recheck"
    R2,50,40,1,2,ok; passed
    R3,50,40,1,2,see rolls 4 5 6
    R4,50,40,1,2,ok

- Right: four rolls, since every line has its heading's six cells.
- Seen: only R4. The others are reported with a reason that's untrue, and no help in mending them: "It
  has 2 values, and needs 6", or 5 values for R3.

**4. A name that a spreadsheet reads as a date is downloaded without its '.** In the small lot, rename
a to `MAR-12`, and download the bands and the cutting list.

- Right: `'MAR-12`. README.md says that a name which a spreadsheet would change has a ' before it.
- Seen: `MAR-12` in both files. `MAR12`, `SEPT1` and `Oct 3` are bare in the list of bands too, while
  `3-4` has its '. There's no spreadsheet here to try, but `stet doc csv.Writer.for_people` says that
  MAR12 is read as a date. Pasted back as `12-Mar`, the roll is previewed as a new one.

**5. Releasing one order clears the warning about another's slip.** In the small lot, release Caps, take
it back and remove it. Add Hats, 5 × 1 m, and release that.

- Right: "Caps is no longer released, so its slip mustn't be cut from" stays. README.md lists what ends
  such a warning, and none of it has happened to Caps.
- Seen: the warning goes as Hats is released.

### For the owner to decide

README.md admits the first six, or implies them. I saw each, and each could hurt a user.

- **Releasing an order can cost another its fabric,** with no warning, since the search for room starts
  again and may give up. Take bands of 600, 220, 400, 470 and 520 m, and orders for 50, 160, 80, 140,
  70, 150, 170, 210, 210, 180, 50, 120, 160, 230 and 230 m. All are planned. Release the last, and the
  one above it reads "No room was found", though its room is still there. With 8 random bands and 30
  orders, more than they could fill, releasing from the top dropped a planned order in 12 of 30 trials.
- **After a rename, the lab's old sheet counts that roll twice.** Rename d to D-17, and paste the small
  lot again. Band B has both, and 145 m where there are 85. It brings back cut fabric too: release
  Coats, rename a, mark Coats as cut and paste the lot, and a is back with its 40 m. The preview says
  only "New". The ticket's own case, a mistyped name, leads straight here.
- **A stale slip can be left with no warning.** Release Caps and Coats, and mark Coats as cut, so that
  Caps moves from c 30–45 to c 0–15. The warning is lost at a reload, or by Take back on Caps and then
  Undo. Another tab never shows such a warning. And two cutting lists can promise the same meters.
- **Other summary lines come in as rolls,** unreported: Grand Total, Avg, Min, Max, Std Dev and `Total :`.
- **Other units can be read as meters,** unreported: cm, kg or Y in a Unit column, and even yd there if
  the heading says "Length (m)".
- **Some losses are for good after a reload.** Clear everything doesn't ask first. A partly cut roll
  that's removed can't be pasted back under its name, even at its true length.
- **Of two files dropped together, only the last is read,** and the page doesn't say so.
- **A move from a roll's dialog drops a name or length that was typed there,** and doesn't say so.
