# The Rug So Far

This page is for a weaver whose rug is half done and has left its design. She enters the rows that
she has woven, and the length that they measure. The page finds each *departure* from the chart, and
lets her keep it or echo it further up. It then redraws the remaining rows, so that the pattern
still closes and the rug comes as near as it can to its ordered length, and it totals the wool.

## Try it

The page runs in the browser with no server. It's written in Stet, whose pages are experimental, and
it has been tried only in Chromium. Run this here, and open <http://127.0.0.1:8080>.

    stet run --watch

A first visit finds a sample on the loom. It's an Azilal runner that was ordered at 186 cm, and its
73 woven rows are running long. The picture shows the design beside the rug as it will be finished.

1. Under **Departures** there are four cards. Press **Keep** on cards 1, 3 and 4.
2. Card 2 is a lozenge that was woven in blue. Press **Echo at the far end**. The card says "Carried
   into the chart: rows 124–132." The rug has 144 rows, and finishes at 185.8 cm.
3. Open **Wool**. It says "The last 71 rows will take 581 g of wool." They have 1,021 knots of
   madder and 76 of nila.
4. Open **Weave**, type 71 in the small field at the bottom, and press **Add 71 rows as charted**.
   There's no new card, and the page says "The rug is ready to cut from the loom."

For a rug of your own, press **New rug**. Enter its rows under Weave, and type the **measured
length** whenever you take a tape to it.

## What's proved, and what's only tested

These are proved for every rug:

- Woven rows never change unless you agree to unpick them or to replace the rug.
- Every row has the same number of knots.
- Length is adjusted only in flexible bands, and never by cutting a motif partway through.
- The rug comes as near to its ordered length as its bands, its woven rows and your choices allow.
- Wherever the finished rug won't be the chart, there's a card.
- The wool for a list of rows is counted exactly.

They share one gap. The page first *reads* the woven rows, by finding the row of the chart that each
one stands for. Your place, your cards and the repeats of a woven band all come from that reading,
and **that the reading is right is only tested.** So is all that the page draws, saves and loads.

The rest of this file gives the rules by subject, with the decisions that were made where the brief
is silent. A rule that begins with **Proved** is proved in the files that it names, apart from any
part that it says is tested. A proof says nothing of a call that panics. **Every other rule is only
tested,** unless it says otherwise.

## The page

- **Departures** has a card for rows that were repeated, added or left out, and for motifs that were
  shifted or varied.
- **Weave** takes the next row. It starts as charted, and you paint the knots that you tied
  differently. You can also add many rows as charted, type or paste them as `3M 2I`, or unpick.
- **Compare** aligns each woven row with its row of the design.
- **Chart** has the remaining rows, drawn and written out, to read or to print.
- **Wool** totals what those rows will take, by color.
- **Design** has the order and the *bands*, each of which repeats one motif. Mark there which bands
  are *flexible*, and so may have more or fewer repeats.

A row has 15 to 160 knots, from a shelf of ten wools. A design has up to 1,000 rows with its
flexible bands at their longest, and a loom holds up to 1,500.

## Your rows, and saving them

The rug is saved in the browser as you go, with its weighings, swaps and matches, waiting or not,
and so are rows that you've typed or painted and not yet added. The page holds one rug at a time,
and **Save a copy** and **Open** move it to and from a file. A yes to unpicking, to replacing the
rug or to an echo does nothing if another tab has changed it meanwhile.

- **Proved:** Woven rows change only if you unpick them or replace the rug, and the page does either
  only after a yes to that very question. Unpicking only takes rows off the top. Just four short
  functions can save anything, and their own lines are only tested: `save`, `take_out`,
  `replace_rug` and `set_entry` in `workshop.stet`. (`rug.stet`, `work.stet`, `app.stet`)
- **Proved:** Every row has the same number of knots, whether it's designed, woven, echoed or
  redrawn. (`design.stet`, `rug.stet`, `plan.stet`)
- A rug that's loaded or opened is checked, and refused if its rows or its choices don't fit its
  design. It's proved that a choice which passes has a row of the chart for each of its changes.
  (`amendments.stet`)

## The length and the chart

The remaining rows are expected to be as high as the average row at the last measurement.

- **Proved:** A measurement stays until the next, or until the loom is empty, when the planned
  height counts again. It's marked as unpicked, in the line under the tape, from the moment that its
  row is, and weaving doesn't clear that. (`rug.stet`)
- **Proved:** Length is adjusted only in flexible bands, within their limits. Every other band is
  charted as often as it was designed. (`plan.stet`)
- **Proved:** The chart has every row of every repeat, changed only by the accepted departures and
  the swaps that reach it. So a motif gains or loses rows only where you've kept or echoed a
  departure that does. (`chart.stet`, `plan.stet`)
- **Proved:** You're told to weave all the rest of that chart, from just after the place where your
  top row was read. If you made a choice while weaving some rows again, what's left of those comes
  first, and that they're the right ones is only tested. (`plan.stet`)
- **Proved:** No other numbers of repeats would bring the rug nearer to its ordered length, in any
  of the readings that tie. That's among those that keep the matches, and keep each band within its
  limits, with room for its echoes and the repeats that are begun. A band can't grow once you've
  left it, or have come to its far-end echo. (`plan.stet`, `shortening.stet`, `fit.stet`)
- Of the numbers that come equally near, the page takes those that are most like the design. So when
  several bands can give, the change is shared out, and the two ends of a rug may differ in length.

## How your rows are read

The page takes the simplest reading of the rows. A slip in the very last row can have two, and the
next row or two usually settle it.

- **Proved:** Wherever the finished rug won't be the chart, there's a card, even if the rows were
  misread. With no card open, the woven and the remaining rows are exactly the chart, with its wools
  swapped. Only up to an accepted departure may a knot be in a wool that was swapped out. This
  leaves out a chart with no rows at all, and that the page makes none is only tested.
  (`departures.stet`)
- A flexible band that's woven longer or shorter, within its limits, isn't a departure.
- You aren't asked about readings that are equally simple. One that keeps the matches comes first,
  and then one that's nearer to the order. So a new measurement can change a card that's undecided.
- Following the chart raises no new departure and doesn't move the chart, with the one exception
  below.
- A row that's added just after a motif's plain first row, where the flexible ground below has that
  same row, is read as one more row of ground and a variation. Keep gives the same rug either way,
  but an echo puts the new row in place of the plain one.
- A variation that's woven again in its band's next repeat is a variation of that repeat.

**A motif in another wool.** A whole repeat that's as charted, but for one wool put for another, is
that repeat varied, and you keep your place. The wool may be changed right across or only inside the
border. These can still be misread:

- A repeat that's only begun may be taken for another band. Hold off choosing on any card until you
  finish it, since a choice fixes the rows in their places. Finishing it settles its reading, even
  if you did so by following a chart that had misread it. That's the one way that following the
  chart can move it.
- A repeat may be misread if two wools are changed, if the wool is changed in only part of it, or if
  there's another slip in it or just before it.
- Rows may also be exactly the chart's after one run left out or repeated, as a saffron stripe just
  below the Saw teeth is. A run of a few rows is taken as that, and a long one as a variation.
- Rows that are exactly the chart's with a flexible band longer or shorter get no card.

## Keeping and echoing

You can *keep* a departure as it is, or *echo* it: in the unwoven half of its own motif, at the far
end of the rug, or in every later repeat. The last two also close a motif that's half woven. Each
card lists the rows ahead that its echo reaches, even if another reaches them too.

- **Proved:** Keep is never refused for a clash, and changes only its own repeat. That it changes no
  row ahead, unless it's for a shift, is only tested. (`rug.stet`, `choices.stet`)
- **Proved:** An echo is offered only for rows above every woven one. For one at the far end of the
  band that you're weaving, that's proved only with the band as long as it still can be.
  (`choices.stet`)
- If woven rows could be read as a new echo, as in a plain band, they keep their places and the echo
  comes after them.
- If an echo would leave the rug further from its order than Keep would, by more than one row's
  height, the page gives the length that it would finish at, and asks first. An echo that clashes is
  refused without that question. It's proved that this rule never picks Keep. (`outlook.stet`)
- Keeping, echoing or reconsidering a departure leaves every undecided one with its kind and its
  rows. The rows up to the last departure keep the places that they had then, until they're
  unpicked, so an accepted departure's rows stay behind you. But an undecided slip in the very last
  row can still be settled by later rows that leave the chart.
- If you make a choice partway through weaving some rows again, the rest of them stay as you were
  told to weave them. They follow the chart again if you leave them, accept a shift in that repeat,
  reconsider a choice that reaches it, or change the design there or in the next band.

**Where echoes meet.** If they change different knots of a row ahead, or give a knot the same wool,
the row has all of their changes. Two that repeat, add or leave out the very same rows count as one.

- **Proved:** An echo is refused for a *clash* just if it and an earlier one would give a knot two
  wools, or one repeats, adds to or leaves out a row that the other changes in another way. Nothing
  changes then. But a departure that was woven on an echo is your newer word on those rows, so its
  own echo isn't refused because of that one. (`clashes.stet`, `meetings.stet`, `rug.stet`)
- The echo of that newer departure has the last word. For one that's refused, the page names the
  departure that's in the way, and you can keep yours or reconsider that one.
- **Proved:** An accepted echo is in each row that it reaches, knot for knot before any swap. Only a
  later departure can take its place there: one that was woven on that echo, or was woven or kept in
  that very repeat. This assumes that no choice changes one row twice, which is only tested, and it
  leaves out the old rugs in the next rule. (`echoes.stet`, `rug.stet`, `plan.stet`)
- A rug from the first release may have two echoes that clash. Neither is reopened. The later one
  has those rows, and the earlier one's card still lists them. The rug's other echoes are blended,
  so rows that were woven without one of them show as a departure.

**Reconsidering.** Any choice can be reconsidered.

- **Proved:** A choice goes only if it's reconsidered, its rows are unpicked or the design is
  changed. The first two take no other choice with them. (`rug.stet`)
- Reconsidering an echo takes it out of the chart and leaves any other whole, so its rows that are
  already woven get cards of their own. A departure from that very echo is read afresh, and may go
  with it. If the echo left out rows that you've passed, the rows from that repeat up are read
  afresh, though not those up to another accepted departure.

## Shifts

The *border* is what "Shift left" and "Shift right" leave alone. A motif's *ground* is its commonest
wool, leaving out lines that go right across, and a *figure* is a patch of touching knots that
aren't the ground. Whatever you choose for a shift that's still going on, it's carried to the top of
its motif.

- A shift is of up to four knots, and a larger one is reported as a variation. It's proved that the
  one on an undecided card is within that and within the rug's width, even if it comes from a file.
  (`departures.stet`)
- **Proved:** A shift that left the border alone is never carried into it, in the rest of its motif.
  That its echoes leave the border too, and which columns are the border, are only tested.
  (`choices.stet`)
- A figure that you've begun to shift moves whole, and one that you left in place stays put, in
  echoes too. One that you haven't begun goes with the one beneath it. If there's none, it moves
  only if it lies among those that you've shifted.
- A figure is still shifted if the highest row that shows it is nearer to the shift than to the
  chart. Once they're all back, nothing is carried.
- Where a figure has no room, it slides on as with "Shift right": it comes in at the other side of
  the rug, inside the border, and behind any figure that stays.
- If you move the border, or part of a figure between columns that never change, all of those
  columns are carried.
- A shift's echo takes in shifted rows that had another slip too, without that slip. To echo both,
  choose the slip's echo first, since chosen second it may clash.
- A shift that's accepted keeps the rows that it was given, even in an older rug, until you
  reconsider it. Those take along any echo that was in them.

## Wool in hand

Under Wool, enter what you have of a wool, from 0 to 99,999 g, or leave it blank to forget it. The
totals and the shortages are proved for any list of rows. That the page works them out from the
remaining rows, and that those hold still as you weave, is only tested.

- **Proved:** The wool is counted exactly, and rounding never leaves it short. (`yarn.stet`)
- **Proved:** Every knot that you tie in a weighed wool counts against it, even if it's unpicked,
  until you weigh it again. Weighing changes nothing else in the rug. That it never changes the
  chart is only tested. (`rug.stet`, `weighings.stet`)
- **Proved:** A wool is short just if those knots and the ones still to tie come to more than you
  weighed. It's short by that many grams, and runs out in the first remaining row that takes it
  over. Weaving as charted up to that row changes neither the grams nor the row. (`weighings.stet`)
- Wool and Weave both tell you of a shortage. If you weave past its row, the wool is still as short,
  and runs out in the next row that needs it. A weighing keeps its row's number even if that row is
  unpicked.

## Swapping a wool

From the row that you choose to the end, every charted knot of a wool becomes its stand-in, in
borders, echoes and carried shifts too. Chart marks the start. A swap that starts ahead leaves your
cards, your place and the length.

- **Proved:** A swap recolors only its own wool, and no remaining row below its start. Swaps apply
  in the order of their starts, and then as they were made, each to what the earlier ones left.
  Which row each starts at is only tested. (`swaps.stet`, `plan.stet`)
- **Proved:** Making or removing a swap changes no woven row, no choice and nothing in the design,
  though it can change how the rows are read. None is made at or below an accepted departure, or
  with one wool twice, and none goes unless it's removed. That a row which the rug lacks is refused,
  and nothing else is, is only tested. (`rug.stet`, `rug/swapping.stet`)
- For a short wool, the page suggests the first row of the repeat where it runs out, or that very
  row if you've begun the repeat. For any other, it suggests your next row.
- A suggested start can give a swap that changes no knot. If henna comes only from a swap at row
  125, a swap of henna that's suggested for row 122 applies first, and finds none.
- A swap can start at a woven row, and the rows from there up are read afresh. If they're just the
  swapped chart's, you get the same cards, place and chart as if you'd made it first. The rows below
  are then read afresh too, down to an accepted departure, where that leaves fewer cards.
- A swap stays with its row of the pattern. That's counted from the start of its band, in the order
  of weaving, so flipping the band or changing its motif leaves it as far in. If the row goes, the
  swap starts with what followed, and if nothing did, it has no rows. The start comes back with a
  repeat that was given up, but a removed band takes it to the next for good, unless that's undone.
- Swaps that were made out of order and have come to share a row stay there once it's woven.
- A departure under a swap is only what differs from the swapped chart, and its echo doesn't keep
  the stand-in if the swap is removed. A knot in the stand-in where the chart has another wool is
  taken for the wool that it stands for, if the motif has that and none of the stand-in. Otherwise
  it's echoed as it was tied.
- A knot in the wool that was swapped out is a departure. It can be kept, but its echo is swapped.
- Removing a swap leaves the rows in their places. Those that were woven in the stand-in get cards,
  even if they're an accepted departure's.
- Compare goes by the design, so it marks the knots that were woven in a stand-in.

## Matching a band

A band's *twin* answers it from the other end, as for an echo at the far end. If the twin is lower
in the rug, **Match** in Chart gives the band as many repeats as you wove of the twin, and the other
flexible bands bring the rug as near to its order as they can. It doesn't ask first, and you can
match several bands. Chart marks each one and names its twin, in print too, and **Release** ends the
match. Once no rows remain, Chart offers no Match, unless the rug has a match already.

- **Proved:** A band is marked only if you matched it and a woven row is read as above its twin, and
  it then has as many repeats in Chart as the twin, even in a rug from a damaged file. Which band is
  its twin is only tested. (`plan.stet`, `matches.stet`)
- Chart keeps the twin within its limits, so if you wove it outside those, the two ends still
  differ. Rows beyond them are a departure, which can be echoed. If later rows or a new design show
  the twin to have other repeats, the matched band follows.
- **Proved:** Match and Release change nothing but the rug's matches. A refusal changes nothing, and
  Release straight after Match leaves the very same rug. Match is refused until a row is above the
  twin. That it then gives the band its twin's repeats, and leaves the other matches, is checked on
  every call. (`rug/matching.stet`, `work.stet`)
- Match goes by the reading that's charted, so a plain top row counts as above the twin if Weave has
  moved on to the next band.
- A match never takes a band outside its limits, changes one that isn't flexible, or costs an echo
  or a woven row. It's refused, it waits or it ends instead. But it's never refused needlessly, so a
  band that isn't flexible can be matched while it has its twin's repeats anyway.
- **Proved:** A measurement or a new order changes no saved match. That the band also stays marked
  is only tested. (`work.stet`)

**Waiting.** If your rows stop a match from holding, as when you weave the band longer or shorter or
a row is misread, it loses its mark and *waits*. That's no departure, and the band is charted as if
it had no match. Chart shows that it's waiting, though not in print, and you can release it. The
page tells you whenever a match waits, comes back or ends.

- **Proved:** Every match is marked whenever the rows, as they're read then, let all of them be
  kept. So one that waits comes back as soon as more rows, a swap or unpicking allow that. That the
  others are marked while one can't be is only tested. (`plan.stet`, `matches.stet`)

**Ending.** A match that ends is gone for good, unless Undo or Redo brings it back.

- **Proved:** No weaving, swap, Keep or Reconsider ends a match, however the rows are read.
  (`work.stet`)
- **Proved:** Unpicking every row above the twin ends it, unless one that's left was above the twin
  when you matched it. It's proved that such a row keeps the match, and only tested that any other
  does. (`rug.stet`, `rug/matching.stet`)
- An echo or a change to the design ends it by parting the two bands, since a match doesn't pass to
  a new twin, or by stopping it from holding. So an echo that needs a matched band longer is still
  offered, and choosing it ends the match. One that's waiting ends only if they're parted, or if the
  band is left no way to have its repeats.
- **Proved:** Undo and Redo bring back the matches that the change ended, if the woven rows, the
  choices and the matches haven't changed since. They never bring back another, and they keep one
  that was made since. Which of them then end, or are left waiting, is only tested.
  (`rug/undoing.stet`)
- They bring one back whenever they would bring back a choice, and one that was made since stays
  only if it can still hold. If the change had let a waiting match hold, Undo leaves it waiting
  again.

## Changing the design

Each change is checked before it's made, and so is whether every choice that it leaves still has its
woven rows. It leaves your place and your cards alone where it doesn't reach them.

- Changing a band has the woven rows read afresh from the band before it, since it may have been
  changed to suit them. So are rows that were woven for a removed band. The rows of accepted
  departures keep their places, and a choice is reopened if they can't. Renaming a motif changes
  nothing else.
- A choice stays with its own bands, which are those of its rows and its echoes, when others are
  removed, put back or moved past them. But if rows were left out, and nothing is left of the chart
  after them, that choice is reopened.
- Removing, redrawing or moving a band reopens the choices that touch it, and so does taking away
  repeats that are woven or that its echoes need. If two neighbors change places, both have moved.
  Changing a band's length can move an echo at its far end into a clash, and the later of the two is
  then reopened.

**Undo** takes back a change to the design, and puts back the choices that it reopened, even an echo
that's half woven. **Redo** reopens them. Neither touches the measurement or the order. Undo goes
back 100 steps, and is emptied by a reload or by a change in another tab.

- **Proved:** Undo and Redo change no woven row, and lose no weighing or swap. Each swap that was
  there before the change gets back the start that it had. (`rug.stet`, `rug/undoing.stet`)
- **Proved:** They put the design, the choices and the reading back just as they were, if the woven
  rows and the choices are now what the change left. So a row that was woven and unpicked again
  doesn't count. If a swap has been made or removed since, the reading is only tested. So is that
  the page picks the right change to take back. (`rug/undoing.stet`)
- Otherwise they change the design alone, and the page says that the reopened choices didn't come
  back. That reopens no choice whose bands it leaves alone. If it reopens a later one, Redo brings
  that back.

## The code

    stet prove          # proves the claims
    stet test           # runs the tests
    stet release        # writes the site to site/dist

`site/src/workshop.stet` holds the state, `site/src/views/` draws it, and `views/telling.stet` words
the notices. `site/src/rules/` has the rules, with no page in them, and all the files that are named
above but `app.stet` and `workshop.stet`. A new way to change the rug is a new case of `Work`. A
`Plan` is worked out afresh from the `Rug` after each change.

| Job | Modules |
|-|-|
| Changing the rug | `rug` and its parts in `rug/`, through `work` |
| Laying out the chart | `chart` writes in the `amendments`, and `fit` chooses the repeats |
| Reading the rows | `align` finds them on the `track`, by their `costs`, `mismatches` and `recolorings` |
| Keeping a reading | each choice saves one of the `readings`, which a new design loosens |
| Cards and choices | `departures` names what differs, and `choices` turns that into amendments |
| Echoes that meet | `meetings` says whether they clash, and `layers` blends those that don't |
| Shifts | `shifts` moves either `figures` or `strips`, by `slides`, over their `grounds` |
| Wool | `yarn` counts it, and `weighings` says whether it will last |
| Swaps | `swaps` recolors each row as it's read from the chart, which stays in the design's wools, and `unswapping` puts a departure back into those |
| Matches | `matches` says which hold, and `rug/matching` has every way that one ends |
| Only for claims, and not built | `clashes`, `echoes`, `room`, `heights`, `shortening` and `proofs/` |

The claims share three one-line helpers with the code, which are only tested: `Band.least`,
`Band.most`, and `Rug.gauge` for a rug that hasn't just been measured or emptied.

The page's tests read its drawings back knot by knot, and `walkthroughs.tests` does the example
above. The `_sessions.tests` files play random sessions of weaving, slipping, choosing, measuring
and unpicking, and some also swap wools, match bands or change the design. They're played on a small
sampler, on the Azilal and Beni Ourain patterns, and on designs that are drawn from six rows, so
that neighboring bands often share some. All of those are 15 knots wide. Swaps are compared there
with a plain model, and with the same session woven without them.

The page uses Stet's look, tabs, dialogs, toasts, tooltips, icons, file button, data tables,
sortable list and zoomable picture. It leaves out extra/undo, which wants what Redo will need before
it gives the step to undo, while here that depends on how the step turns out. It also leaves out
diff_view, which compares text and not knots, and data_table's grid, which edits typed cells where
this needs painting. Panes would add little, since the picture is sized by the window's height.
There are too few commands for menus or shortcuts.
