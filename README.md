# The Rug So Far

A page for a weaver whose rug is half done and has left its design. It compares the woven rows with
the chart, finds where they differ, and carries the departures that she accepts into the remaining
rows, so that the pattern still closes and the rug comes as near as it can to its ordered length.

It runs in the browser with no server, and is written in Stet, whose pages are experimental. It has
been tried only in Chromium.

    stet run --watch    # serves it at http://127.0.0.1:8080
    stet prove          # proves its claims
    stet test           # runs its tests
    stet release        # writes the site to site/dist

## Using it

A first visit finds a half-woven Azilal runner on the loom, with four departures and rows that are
running long. The picture shows the design beside the rug as it will be finished. Type the
**measured length** whenever you take a tape to it, and the rest is redrawn.

- **Departures** lists rows that were repeated, added or left out, and motifs that were shifted or
  varied. *Keep* one as it is, or *echo* it: in the unwoven half of its own motif, at the far end of
  the rug, or in every later repeat. With any of those, a shift that's still going on is carried to
  the top of its motif, and the last two also close a motif that's half woven. Any choice can be
  reconsidered.
- **Weave** takes the next row. It starts as charted, and you paint the knots that you tied
  differently. You can also add many rows as charted, type or paste them as `3M 2I`, or unpick.
- **Compare** aligns each woven row with its row of the design.
- **Chart** has the remaining rows, drawn and written out, to read or to print. Match a band there to
  its twin at the other end.
- **Wool** totals what those rows will take, by color. Weigh a wool there to learn whether it will
  last, and swap it for another if it won't.
- **Design** has the order, the bands and their motifs. Mark there which bands are flexible.

If an echo would leave the rug further from its order than Keep would, by more than one row's
height, the page gives the length that it would finish at, and asks first. An echo that clashes is
refused without that question.

**Undo** takes back a change to the design, and puts back the choices that it reopened, even an echo
that's half woven. **Redo** reopens them. Neither touches the woven rows, the measurement or the
order. If the woven rows or the choices have changed since, they change the design alone, and the
page says that the reopened choices didn't come back.

Where echoes meet in a row that's still to be woven:

- If they change different knots, or give a knot the same wool, the row has all of their changes. Two
  that repeat, add or leave out the very same rows count as one.
- If they would give one knot two wools, or one repeats, adds to or leaves out a row that the other
  changes in another way, the later echo is refused whole. The page names the departure that's in the
  way, and you can keep yours or reconsider that one.
- A departure that was woven on rows that already had an echo is your newer word on those rows. Its
  echo isn't refused because of that one, and has the last word.

*Keep* is never refused, and unless it's for a shift, it changes no row ahead. Each card lists the
rows ahead that its echo reaches, even if another reaches them too, and reconsidering one echo leaves
the other whole.

**A motif in another wool.** A whole repeat that's as charted, but for one wool put for another, is
that repeat varied, and you keep your place. The wool may be changed right across or only inside the
border. These can still be misread:

- A repeat that's only begun. Its rows may be taken for another band's until you finish it. Hold off
  choosing on any card until then, since a choice fixes the rows in their places.
- A repeat with two wools changed, with the wool changed in only part of it, or with another slip in
  it or just before it.
- Rows that are also exactly the chart's after one run left out or repeated, as a saffron stripe just
  below the Saw teeth is. A run of a few rows is taken as that, and a long one as a variation.
- Rows that are exactly the chart's with a flexible band longer or shorter. Those get no card.

**Carrying a shift.** The *border* is what "Shift left" and "Shift right" leave alone, and it stays
unless you moved it yourself. A *figure* is a patch of touching knots that aren't the ground. One that
you've begun to shift moves whole, and one that you left in place stays put, in echoes too.

- A figure that you haven't begun goes with the one beneath it. If there's none, it moves only if it
  lies among those that you've shifted.
- Where a figure has no room, it slides on as with "Shift right": it comes in at the other side of the
  rug, inside the border, and behind any figure that stays.
- A shift that's accepted keeps the rows that it was given, even in an older rug, until you reconsider
  it.

**Wool in hand.** Enter what you have of a wool, from 0 to 99,999 g, or leave it blank to forget it.
Every knot that you tie in it afterward counts, even if it's unpicked, until you weigh it again. If
those knots and the ones still to tie come to more than you weighed, Wool and Weave say how much is
short and in which row it runs out. A weighing never changes the chart.

**Swapping a wool.** From the row that you choose to the end, every charted knot of a wool becomes
its stand-in, in borders, echoes and carried shifts too. The design stays as drawn, and Chart marks
the start. For a short wool, the page suggests the first row of the repeat where it runs out, or
that very row if you've begun the repeat. For any other, it suggests your next row.

- A swap can start at a woven row, but only above every accepted departure. If your rows from there up
  are just the swapped chart's, you get the same cards, place and chart as if you'd made it first.
- It stays with its row of the pattern. If that row goes, it starts with what followed, and if
  nothing did, it has no rows.
- Swaps apply in the order of their starts, each to what the earlier ones left. At the same row, the
  one that was made first goes first.
- A departure under a swap is only what differs from the swapped chart, and its echo doesn't keep the
  stand-in if the swap is removed.
- Removing a swap leaves your choices, and rows that were woven in the stand-in get cards.
- Undo and Redo lose no weighing and no swap, and put back a start that the change moved.

**Matching a band.** A band's twin answers it from the other end, as for an echo at the far end. If
the twin is lower in the rug, **Match** charts the band with as many repeats as you wove of the twin,
and the other flexible bands bring the rug as near to its order as they can. It doesn't ask first.
Chart marks the band and names its twin, in print too, and **Release** ends the match. Neither
changes the design.

- It's refused until you've woven a row above the twin. It's also refused if the band can't have that
  many repeats: because it isn't flexible, or for its limits, its echoes or what's woven of it.
- You can match several bands. A new measurement or ordered length leaves them matched.
- If your woven rows stop a match from holding, as when you weave the band longer or a row is misread,
  it loses its mark and *waits*. Chart shows that, and you can release it. It comes back as soon as
  more rows, a swap or unpicking let it hold.
- A match ends for good if you unpick every row above the twin, or if an echo or a change to the
  design parts the two or stops it from holding. The page tells you whenever one waits, comes back or
  ends.
- Undo and Redo bring back a match that the change ended, when they would bring back a choice. They
  bring back no other, and keep one that you've made since if it can still hold.

The rug is saved in the browser as you go, with its weighings, swaps and matches, waiting or not, and
so are rows that you've typed or painted and not yet added. The page holds one rug at a time, and
**Save a copy** and **Open** move it to and from a file. A yes to unpicking, to replacing it or to an
echo does nothing if another tab has changed it meanwhile.

## The rules that it keeps

The rules below are proved for every rug, except where they say that a part is only tested. A proof
says nothing of a call that panics. The files are in `site/src/rules/`, except for `app.stet`.

They share one gap. The page first *reads* the woven rows, by finding the row of the chart that each
one stands for. Her place, her cards and the repeats of a woven band all come from that reading, and
**that the reading is right is only tested.** "A motif in another wool" has cases where it's wrong.

### Her work

- **Woven rows never change unless the weaver unpicks them or agrees to replace the rug.** Unpicking
  only takes rows off the top, and the page does either only after a yes to that very question. The
  compiler lets just four short functions in `workshop.stet` save anything, and their own lines are
  only tested: `save`, `take_out`, `replace_rug` and `set_entry`. (`rug.stet`, `work.stet`,
  `app.stet`)
- **A choice goes only if it's reconsidered, its rows are unpicked or the design is changed.** The
  first two take no other choice with them. Which ones a new design reopens is only tested.
  (`rug.stet`)
- **Undo and Redo change no woven row, and lose no weighing or swap.** Each swap that was there before
  the change gets back the start that it had. (`rug.stet`)
- **Undo and Redo put the design, the choices and the reading back just as they were,** if the woven
  rows and the choices haven't changed since. If a swap has been made or removed since, the reading is
  only tested. So is that the page picks the right change to take back. (`rug.stet`)
- **A measurement stays until the next, or until the loom is empty,** when the planned height counts
  again. It's marked as unpicked from the moment that its row is, and weaving doesn't clear that.
  (`rug.stet`)

### The chart

- **Every row has the same number of knots,** whether it's designed, woven, echoed or redrawn.
  (`design.stet`, `rug.stet`, `plan.stet`)
- **Length is adjusted only in flexible bands,** within their limits. Every other band is charted as
  often as it was designed. (`plan.stet`)
- **A motif is never cut partway through.** The chart has every row of every repeat, changed only by
  the accepted departures and the swaps that reach it. So a motif gains or loses rows only where the
  weaver has kept or echoed a departure that does. (`chart.stet`, `plan.stet`)
- **She's told to weave all the rest of that chart,** from just after the place where her top row was
  read. If she made a choice while weaving some rows again, what's left of those comes first, and that
  they're the right ones is only tested. (`plan.stet`)
- **Wherever the finished rug won't be the chart, there's a card,** even if the rows were misread.
  With no card open, the woven and the remaining rows are exactly the chart, with its wools swapped.
  Only up to an accepted departure may a knot be in a wool that was swapped out. This leaves out a
  chart with no rows at all, and that the page makes none is only tested. (`departures.stet`)
- **No other numbers of repeats would bring the rug nearer to its ordered length,** in any of the
  readings that tie. That's among those that keep the matches, and keep each band within its limits,
  with room for its echoes and the repeats that are begun. A band can't grow once she has left it, or
  has come to its far-end echo. (`plan.stet`, `shortening.stet`, `fit.stet`)

### Echoes

- **An echo is refused for a clash just if the rule under "Using it" says so,** and then nothing
  changes. Keep is never refused for a clash, and changes only its own repeat. (`clashes.stet`,
  `meetings.stet`, `rug.stet`, `choices.stet`)
- **No accepted echo is lost.** It's in each row that it reaches, knot for knot before any swap. Only
  a later departure can take its place there: one that was woven on that echo, or was woven or kept in
  that very repeat. This leaves out an old rug with two echoes that already clash, where the later has
  the rows. It also assumes that no choice changes one row twice, which is only tested.
  (`echoes.stet`, `rug.stet`, `plan.stet`)
- **An echo is offered only for rows above every woven one.** For one at the far end of the band that
  she's weaving, that's proved only with the band as long as it still can be. That the woven rows
  aren't afterward read into the echo is only tested. (`choices.stet`)
- **A shift stays in the rug's own columns.** The one on an undecided card is of at most four knots,
  within the rug's width, even if it comes from a file. (`departures.stet`)
- **A shift that left the border alone is never carried into it,** in the rest of its motif. That its
  echoes leave the border too, which columns are the border, and which figures move, are only tested.
  (`choices.stet`)

### Wool

The totals and the shortages are proved for any list of rows. That the page works them out from the
remaining rows, and that those hold still as she weaves, is only tested.

- **The wool is counted exactly,** and rounding never leaves it short. (`yarn.stet`)
- **Every knot that's tied in a weighed wool counts against it,** and none is given back until it's
  weighed again. Weighing changes nothing else in the rug. That the chart takes no notice of a
  weighing is only tested. (`rug.stet`, `weighings.stet`)
- **A wool is short just if the rule under "Using it" says so,** by that many grams, and in the first
  remaining row that takes it over. Weaving as charted up to that row changes neither the grams nor
  the row. (`weighings.stet`)
- **A swap recolors only its own wool, and no remaining row below its start.** Swaps apply in the
  order of their starts, and then as they were made. Which row each starts at is only tested.
  (`swaps.stet`, `plan.stet`)
- **Making or removing a swap changes no woven row, no choice and nothing in the design.** It can
  change how the rows are read, and so her place. None is made at or below an accepted departure, or
  with one wool twice, and none goes unless it's removed. That a row which the rug lacks is refused,
  and nothing else is, is only tested. (`rug.stet`)

### Matches

Which band is a band's twin is only tested.

- **A band that's marked as matched has as many repeats in Chart as its twin,** even in a rug from a
  damaged file. Chart keeps the twin within its limits, so if she wove it longer or shorter than
  those, the two ends still differ. A band is marked only if she matched it, and a woven row is read
  as above its twin. (`plan.stet`, `matches.stet`)
- **Matching and releasing change nothing but the rug's matches,** so the design stays as drawn. A
  refusal changes nothing, and Release straight after Match leaves the very same rug. Match is refused
  until a row is above the twin. That it then gives the band its twin's repeats, and leaves the other
  matches, is checked on every call. That it's never refused needlessly is only tested. (`rug.stet`,
  `work.stet`)
- **Every match stays marked for as long as the rows, as they're read then, let all of them be kept.**
  So one that waits is marked again then. That the others are marked while one can't be is only
  tested. (`plan.stet`, `matches.stet`)
- **No weaving, swap, Keep or Reconsider ends a match,** however the rows are read. Which ones an echo
  or a new design ends is only tested. (`work.stet`)
- **Unpicking every row above a twin ends its match,** unless one that's left was above it when she
  matched it. It's proved that such a row keeps the match, and only tested that any other does.
  (`rug.stet`)
- **A measurement or a new order changes no saved match.** That the band also stays marked is only
  tested. (`work.stet`)
- **Undo and Redo bring back the matches that the change ended,** if the woven rows, the choices and
  the matches haven't changed since. They never bring back another, and they keep one that was made
  since. Which of them then end, or are left waiting, is only tested. (`rug.stet`)

### What's checked or only tested

A rug that's loaded or opened is checked at run time, and refused if its rows or its choices don't
fit its design. It's proved that a choice which passes has a row of the chart for each of its changes
(`amendments.stet`). Each change to a design is checked too, and so is whether every choice that it
leaves still has its woven rows.

These are only tested:

- That the alignment is the simplest reading of the rows, and finds all the readings that tie.
- That a whole repeat in another wool keeps her place. It's tried on each repeat of both patterns, and
  on drawn designs.
- Naming each departure, which rows its card shows, and what its echoes are and where they go. That
  includes whether a shift is carried, which is tried with each kind of slip among its rows.
- That deciding one departure changes no other. Every choice for every card is tried during random
  sessions, and so is reconsidering each one. A slip that's made again in the next repeat is tried
  with up to four rows repeated, added or left out.
- That keeping anything but a shift changes no row ahead. It's tried on the top cards, in any order,
  in sessions that often go back over rows.
- Which echoes the page asks about. That the rule never picks Keep is proved (`outlook.stet`).
- That an accepted departure's own rows stay behind the weaver.
- That following the chart raises no new departure and doesn't move the chart. This is tried after
  random sessions of weaving, slipping, choosing, measuring and unpicking, and for two rows after
  each choice while other cards are open.
- That a change to the design leaves the weaver's place and cards alone where it doesn't reach them,
  and that neither it nor its Undo reopens a choice whose bands it leaves alone. Each band is removed
  in turn, and put back, after random sessions.
- That a swap which starts ahead leaves her cards, her place and the length, and that its rows can be
  woven as charted. This is tried in random sessions against a plain model of the swaps.
- That a swap which is recorded afterward is as if it were made first. This is tried at each row of
  the Azilal, and in random sessions.
- That a swap stays with its row of the pattern, and which start is suggested.
- Which knots of a departure under a swap are put back in the design's wools. A random session that's
  woven in a stand-in has to go just as it does without one.
- That following the chart, Keep and a swap ahead end no match, that the chart holds still while it's
  followed with bands matched, and that unpicking slips leaves the same bands matched. The random
  sessions are played again with matches for these.
- That she's told when a match waits or comes back.
- Three one-line helpers that the claims share with the code: `Rug.gauge`, for a rug that hasn't just
  been measured or emptied, and `Band.least` and `Band.most`.
- That among the choices which come equally near, the one that's most like the design is taken.
- All that the page draws, saves and loads. Its tests read the drawings back knot by knot.

The random sessions are played on a small sampler, on the Azilal and Beni Ourain patterns, and on
designs that are drawn from six rows, so that neighboring bands often share some. They're all 15
knots wide, and some change the design as they go.

## Decisions where the brief is silent

- The remaining rows are expected to be as high as the average row at the last measurement. That's
  kept while any row is on the loom. If its own row has been unpicked, the line under the tape says
  so until the next one. Unpicking every row forgets it, and the planned height counts again.
- A flexible band that's woven longer or shorter, within its limits, isn't a departure. When several
  can give, the change is shared out. The two ends of a rug may then differ in length.
- The alignment is the simplest reading of the rows. A slip in the very last row can have two
  readings, and the next row or two usually settle it.
- Finishing a repeat in another wool settles its reading, even if she finished it by following a chart
  that had misread its first rows. That's the one way that following the chart can move it.
- Where two readings are equally simple, the weaver isn't asked. The one that comes nearer to the
  order is taken, so a new measurement can change a card that's undecided.
- A row that's added just after a motif's plain first row, where the flexible ground below has that
  same row, is read as one more row of ground and a variation. Keep gives the same rug either way,
  but an echo puts the new row in place of the plain one.
- Keeping, echoing or reconsidering a departure leaves every other undecided one with its kind and
  its rows. The rows up to the last departure keep the places that they had then, until they're
  unpicked, though an undecided slip in the very last row can still be settled by later rows that
  leave the chart. A variation that's woven again in its band's next repeat is a variation of that
  repeat.
- If she makes a choice partway through weaving some rows again, the rest of them stay as she was
  told to weave them. They follow the chart again if she leaves them, accepts a shift in that repeat,
  reconsiders a choice that reaches it, or changes the design there or in the next band.
- Changing a band reads the woven rows afresh from the band before it, since it may have been
  changed to suit them. The rows of accepted departures keep their places, and a choice is reopened
  if they can't. Renaming a motif changes nothing else.
- Reconsidering an echo takes it out of the chart, so any of its rows that are already woven get
  cards of their own. A departure from that very echo is read afresh, and may go with it. If the
  echo left out rows that the weaver has passed, the rows from that repeat up are aligned afresh,
  though not those up to another accepted departure.
- If rows that follow the design could be read as a new echo, as in a plain band, they keep their
  places and the echo comes after them.
- A figure is still shifted if the highest row that shows it is nearer to the shift than to the chart.
  Once they're all back, nothing is carried. A shift's echo takes in shifted rows that had another
  slip too, without that slip. To echo both, choose the slip's echo first, since chosen second it may
  clash.
- A motif's ground is its commonest wool, leaving out lines that go right across. If she moves the
  border, or part of a figure between columns that never change, all of those columns are carried.
- A shift that's carried to the top of its motif takes along any echo that was in those rows. It
  keeps that until the shift itself is reconsidered.
- A rug from the first release may have two echoes that clash. Neither is reopened. The later one has
  those rows, and the earlier one's card still lists them. The rug's other echoes are blended, so
  rows that were woven without one of them show as a departure.
- A shift is of up to four knots. A larger one is reported as a variation.
- A choice stays with its own bands when others are removed, put back or moved past them. Its own are
  those of its rows and its echoes. If rows were left out, and nothing is left of the chart after
  them, that choice is reopened too. Rows that were woven for a removed band are read afresh.
- Removing, redrawing or moving a band reopens the choices that touch it, and so does taking away
  repeats that are woven or that its echoes need. If two neighbors change places, both have moved.
  Changing a band's length can move an echo at its far end into a clash, and the later of the two is
  then reopened.
- Undo asks whether the woven rows and the choices are now what the change left, so a row that was
  woven and unpicked again doesn't count. If it takes back the design alone and so reopens a later
  choice, Redo brings that one back. It goes back 100 steps, and is emptied by a reload or by a change
  in another tab.
- If she weaves past the row where a wool was to run out, it's still as short, and runs out in the
  next row that needs it. A weighing keeps its row's number even if that row is unpicked.
- A swap's row of the pattern is counted from the start of its band, in the order of weaving, so
  flipping a band or changing its motif leaves it as far in. If its repeat is given up and comes back,
  so does the start. A removed band takes the start to the next for good, unless that's undone.
- Swaps that were made out of order and have come to share a row stay there once it's woven.
- A swap at a woven row has the rows from there up read afresh. If they're just the swapped chart's,
  so are those below, down to an accepted departure, where that leaves fewer cards. Removing one
  leaves the rows in their places, and an accepted departure's rows get a card too, for their knots in
  the stand-in.
- A knot in the stand-in where the chart has another wool is taken for the wool that it stands for, if
  the motif has that and none of the stand-in. Otherwise it's echoed as it was tied.
- A knot in the wool that was swapped out is a departure. It can be kept, but its echo is swapped.
- Compare goes by the design, so it marks the knots that were woven in a stand-in.
- A match never takes a band outside its limits or changes one that isn't flexible, and never costs an
  echo or a woven row. It's refused, it waits, or it ends. So an echo that needs a matched band longer
  is offered as before, and choosing it ends the match.
- A matched band that's woven longer or shorter, within its limits, still isn't a departure. Its match
  waits, and the band is charted as if it had none. A printout doesn't show it.
- An echo or a change to the design ends a waiting match only by parting its bands, or by leaving the
  band no way to have its repeats. If a change brings one back, Undo leaves it waiting again.
- A twin has the repeats that Chart gives it. Rows beyond its limits are a departure, which can be
  echoed. If later rows or a new design show it to have other repeats, the matched band follows.
- Where two readings are equally simple, one that keeps the matches comes before one that's nearer to
  the order. Match itself goes by the reading that's charted, so a plain top row counts as above the
  twin if Weave has moved on to the next band.
- A match is between two bands, and doesn't pass to a new twin. A band that isn't flexible can be
  matched while it has its twin's repeats anyway.
- A row has 15 to 160 knots, from a shelf of ten wools. A design has up to 1,000 rows with its
  flexible bands at their longest, and a loom holds up to 1,500.

## The code

`site/src/rules/` has the rules, with no page in them. A `Plan` is worked out afresh from the `Rug`
after each change: `chart` lays out the design with its `amendments`, `align` finds the woven rows on
that `track`, allowing for `recolorings`, and `fit` chooses the repeats. Then `departures` names what
differs, and `choices` turns a departure into amendments. Each choice saves the rows' `readings`,
which `align` and `departures` then keep to, and which a new design loosens. `meetings` says whether
two echoes clash, and `layers` blends those that don't. `shifts` reads from her rows which of a
repeat's `figures` she has moved. All of that is in the design's wools: `swaps` changes each row as
it's read from the chart, and `unswapping` puts a departure's rows back before they're accepted.
`weighings` says whether a wool will last. `matches` says which of the rug's matches hold, and the
others wait. `clashes`, `echoes`, `room`, `heights`, `shortening` and `proofs/` are only for claims,
and aren't built. `site/src/workshop.stet` holds the state, and `site/src/views/` draws it. A new way
to change the rug is a new case of `Work`.

The page uses Stet's look, tabs, dialogs, toasts, tooltips, icons, file button, data tables,
sortable list and zoomable picture. It leaves out extra/undo, which wants what Redo will need before
it gives the step to undo, while here that depends on how the step turns out. It also leaves out
diff_view, which compares text and not knots, and data_table's grid, which edits typed cells where
this needs painting. Panes would add little, since the picture is sized by the window's height.
There are too few commands for menus or shortcuts.
