# Reviews

## 2027-01-09, at d2bf56f

New rugs are 51 knots wide, with ten rows to 12 cm and the length left blank. Each case below was
seen on the page, in the simulated browser.

**Tried.** With every band matched that could be, ten kinds of slip at nearly every row of the Azilal
and the Beni Ourain, entered a row at a time and all at once. 10,000 random sessions on those two, of
weaving, slipping, choosing, matching, releasing, swapping, measuring, unpicking and widening a band.
30,000 draws of a change of wool that's woven first and recorded afterward, against the same swap
made beforehand. By hand: twins outside their limits, the end of the rug, a design that's cut down to
one band, and the look of Chart on screen and in print. Nothing panicked. In nine of the sessions,
widening a band, a match or removing a swap changed a match, a card or the length. Those came after
slips or swaps that could be read two ways, and I didn't follow them up. Two tabs, damaged files and
the largest rug were only read, in the code and its tests.

### Bugs, worst first

**1. A swap that starts at a woven row can lose her place, and a whole repeat of a fixed band.**

- *Input.* A new Azilal. Add 9 rows as charted. Type `1C 1M 1S 45M 1S 1M 1C` three times, which is
  the rest of the Ivory ground, in madder. Under Wool, swap ivory for madder from row 10.
- *Right.* No card, band 2 has 6 repeats, and row 13 is "Lozenges, row 1 of 13 in repeat 1 of 2". The
  12 rows are just the swapped chart's, and README.md says that a swap at a woven row has the rows
  from there up read afresh. The page gives that answer if the swap is made before the three rows.
- *Seen.* A card says "11 rows left out, Lozenges, before row 11", band 2 has 3 repeats, and row 13
  is "Lozenges, row 2 of 13 in repeat 2 of 2". The flexible bands ahead are lengthened to make up
  for it. So if she follows the chart, band 3 gets one row of lozenges and not two. Neither a reload
  nor six more rows as charted mend it. Removing the swap and making it again does.
- *Also.* Rows 10–18 with saffron for ivory, swapped afterward from row 10, get two false cards. In
  the random draws, it happened from rows 10, 11 and 12, with madder, saffron or charcoal for ivory,
  and with up to 45 rows woven in the stand-in. It didn't happen elsewhere in either pattern.

**2. A row that's misread for a moment ends a match for good.**

- *Input.* A new Azilal. Add 128 rows as charted, and match band 12, which she hasn't begun. Weave
  rows 129–131 with saffron for the ivory. Swap ivory for saffron from row 129, as Wool invites her
  to: "If you've changed wool already, give the row where you did." Measure 161 cm.
- *Right.* Band 12 is still matched, with 6 repeats. She has unpicked nothing, changed no design and
  woven none of that band, so none of the reasons that TICKET.md or README.md gives for a match to
  end applies.
- *Seen.* At the three rows, the page says "The match of band 12, Ivory ground, has ended. The band
  can no longer have its twin's repeats." The swap takes every card away and puts her back in the
  Lozenges, but the match stays ended. The measurement then cuts band 12 to 2 repeats, against its
  twin's 6. She has to notice, and match it again.
- *Also, with no swap.* The sample. Match band 12, and add 64 rows as charted. Add one saffron
  stripe, `1C 1M 47S 1M 1C`, and the match ends. Add the ground's `1C 1M 1S 45I 1S 1M 1C`, and the
  stripe is read as a variation in a band of 6 repeats, which is no longer matched. If the same two
  rows are typed together, the match stays.

**3. Match isn't offered once the chart has no rows left, though it would add some.**

- *Input.* A new Beni Ourain. Add 137 rows as charted, measure 168 cm, and go to Chart. The last band
  of Ivory ground now has 2 rows, and its twin has 4.
- *Right.* Chart offers Match for band 7, which gives it two more rows. TICKET.md asks for Match on
  any band whose twin is lower, however far that leaves the rug from its order. If she matches just
  before measuring, that's what she gets: 139 rows, and 170.5 cm.
- *Seen.* Chart has only "No rows remain.", and Weave says that the rug is ready to cut. Likewise, if
  she did match first and then presses Release, the list of bands goes, and she can't match it again.

### For the owner to decide

README.md gives each of these as a decision, but each could spoil a rug that she thinks is matched.

- **A twin that was woven outside its limits is matched at the limit, with no warning.** A new
  Azilal, with rows 1–59, eleven rows of the Madder ground and eight of the eye. Keep the card, and
  match band 8. Chart says "Matched to band 6, with 9 repeats", so the eye has 11 rows below it and 9
  above. Raising both bands' limits to 12 afterward leaves it at 9. Likewise, a River that was woven
  once is matched with 2 repeats. The ticket asks for "as many repeats as I wove of its twin".
- **A change to the twin's limits shortens a matched band, with no notice.** In the ticket's case 5,
  match band 8, which gets 8 repeats. Untick Flexible on band 6, which is all woven. Band 8 drops to
  5 and is still marked as matched. The only sign is a new card, "3 rows repeated".
- **An echo ends a match without asking, and can leave the band far from its twin.** A new Azilal,
  with rows 1–95 as charted but for an olive knot 11 in row 63. Match band 8, and press "Echo at the
  far end". Band 8 goes from 5 repeats to 8. She's told only afterward that the match has ended.
- **One row too many ends a match, and unpicking it doesn't bring the match back.** The sample. Match
  band 8, add 23 rows as charted, repeat the last row, and unpick it. The ticket ends a match only for
  unpicking down to the twin, or for a change to the design.

## 2027-01-09, at 9017e2d

A second review of the same code, which looks where the first didn't. New rugs are as above. Each
case below was seen on the page, in Chromium or the simulated browser.

**Tried.** Shifts of one figure by up to four knots and of whole rows by up to three, stopped at each
row of the motif and then kept. Each repeat of both patterns with each wool put for each other.
Runs of up to 17 rows left out or repeated, and of up to six added. That five kinds of slip, echoed
at the far end, leave the rug the same from either end, which held wherever the echo was taken. Odd
numbers in the fields, such as `94,2` and `2 m`, which are refused. Two tabs, with the rug replaced
under an open dialog. A saved copy cut short, and with each of its 369 numbers changed three ways.
The largest rug with a slip in each of 700 rows, and one of 100 stripes, which took seconds. Sixteen
flexible bands of one plain motif took 25 s to open, weave a row and measure. Nothing panicked, and
no woven row was lost.

### Bugs, worst first

**1. A shift that's carried breaks the border, or tears a figure in two.** Nothing warns her, and
the page gives her a card if she weaves the row properly.

- *Input.* A new Azilal. Add 52 rows as charted. For each of rows 53–55, press "Shift right" and add
  the row. Keep the card, "Motif shifted 1 knot right".
- *Right.* The seeds stay shifted, and row 59, the charcoal line above them, stays
  `1C 1M 1S 45C 1S 1M 1C`. She moved no knot of the border, and "Shift right" never does.
- *Seen.* Row 59 is charted as `1C 1M 2S 45C 1M 1C`, so the charcoal cuts through the saffron border
  on the right. "Echo at the far end" puts the same in row 97.
- *Also, the eye's flowers.* Add 64 rows, shift rows 65–67 in the same way, and Keep. The flowers'
  tips have moved with row 67, so each `1S 1I 1S` in row 68 should move whole. Rows 68 and 88 are
  charted as `1C 1M 1S 3M 2S 1I 1S 13M 1I 2C 1S 2C 1I 13M 1S 1I 3M 1S 1M 1C`. The right flower has
  lost a petal, and the left has gained it.
- *Also, the eye itself.* Add 64 rows, type rows 65–70 with the eye four knots to the right and the
  flowers in place, and Keep. Row 78 is charted as `… 9M 1I 3M 1I 2C … 2C 6M …`. The eye's right
  point is gone, and is a stray ivory knot on its left.
- *Also, the Beni Ourain.* Add 10 rows, shift row 11 right, and Keep. Rows 12, 19 and 26 end with a
  dark knot, in the ivory edge.

**2. A motif that's woven on another of the rug's grounds is taken for a different band.**

- *Input.* A new Azilal. Add 12 rows as charted. Type rows 13–25, the first repeat of the Lozenges,
  with M for every I.
- *Right.* One card, "Motif varied in 426 knots", and row 26 is "Lozenges, row 1 of 13 in repeat 2 of
  2". That's the page's answer with H for every I. A varied motif is SPEC.md's own example, and
  README.md allows only the very last row to have two readings.
- *Seen.* 14 false cards, five of which say that 40 rows were left out. Row 26 is "The eye, row 5 of
  27". The chart has no second repeat of the Lozenges, no lower River or Barley seeds, and an eye
  without its point. It finishes 34.8 cm under the order. No card offers to keep or echo what she
  wove. It comes right if she ignores the chart and weaves the design's row 26, or records a swap,
  but not if she weaves the row that's charted.
- *Also.* A row at a time from row 26, it goes wrong at the fourth row. With both repeats in madder,
  it's still wrong three rows into the River. The whole eye on an ivory ground, rows 65–91, gets 18
  cards, and she's told that only the last six rows of the rug remain.

**3. Removing a band throws out the echoes in the bands above it.**

- *Input.* The sample. Choose "Echo at the far end" on cards 1 and 2. Under Design, remove band 10,
  the upper River.
- *Right.* Both choices stand. They're in the Saw teeth and the Lozenges, which haven't been redrawn,
  moved or shortened. README.md says that a change to the design reopens no choice "whose bands it
  leaves alone", and a match or a swap stays with its bands when another is removed.
- *Seen.* "The design has changed under 2 accepted departures, so decide again." Both cards are open,
  and the blue lozenge has gone from the far end. She's told, and Undo brings them back.

### For the owner to decide

Both follow rules that README.md gives.

- **Any choice makes a misreading last, even one on another card.** Weave as in bug 2, but with row 2
  woven twice. Keep only that card, "A row repeated", which is right. Then type the design's rows
  26–64. There are now 32 cards, and with 65 rows woven she's told that the next is the rug's last, at
  79.2 cm of 186. Neither a reload nor Reconsider mends it. README.md says that the rows keep their
  places until they're unpicked.
- **The suggested start can give a swap that does nothing.** The sample. Swap madder for henna from
  row 125, and weigh 5 g of henna, which is 23 g short. Swap henna for rose from row 122, as
  suggested. It's listed, but no knot is rose and henna is as short as before, since swaps apply in
  the order of their starts.
