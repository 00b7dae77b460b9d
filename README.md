# Boiler Stay Sounding

A three-key record of a hammer test on the stays of a locomotive's firebox. The inspector taps each
stay and calls what they hear, and an assistant presses a key. The page keeps their place, catches a
slipped count, finds clusters of suspects and prints the plate with a work list. It records
what was called, and leaves every judgment to the inspector.

It runs in the browser, with no server. It's written in Stet, whose pages are experimental, and has
been tried only in Chromium.

## Using it

1. **Set up a plate,** or try the example. Start from a typical shape of up to 26 rows by 60 columns,
   and click stays in or out until it matches the real one. The form outlasts a reload, but not the
   closing of its tab. Choosing another kind of plate starts the pattern again, and asks first.
   The grid's size and stagger are fixed once you begin, but stays can still be added and removed.
2. **Sounding.** Press <kbd>1</kbd> for sound, <kbd>2</kbd> for doubtful and <kbd>3</kbd> for broken,
   as the cursor snakes down the plate. <kbd>Backspace</kbd> takes a call back. The page says "End of
   row Charlie" when its count runs out. Press <kbd>Enter</kbd> when *the inspector* reaches the end.
   If the two disagree, the keys stop until you choose to tap the row again or go on. The stays
   that this round has tapped are lit in blue. A plate opens at the top of the page, and no press
   scrolls it or moves a key, though the layout may change when a miscount or a round's end stops
   the keys. If the browser isn't saving, the warning lies over the foot of the plate.
3. **Both sides** rings the same stay in the inside and outside views. It lists that stay's tests,
   and takes a retest or a note.
4. **Report** prints both views and the work list, with boxes for the inspector to tick on paper.
   Under its totals, it says if a bad call isn't placed, if stays are out of reach and have no
   result, or if the test isn't complete. "Print" and Ctrl+P both print every line, and split one
   between pages only if it's taller than a page.

A row end or a retest can be taken back only in the tab that made it, and only until that tab leaves
the plate or is reloaded. Changing among the three screens isn't leaving. Calls in an open row can
always be taken back.

Each key press is saved in the browser. "This plate" downloads a backup, or copies the pattern for
the next examination. A reload brings a tab back to its own plate, or to the list if it was there. A
new tab comes up on the plate, or the list, that was last chosen in any tab.

## A bad call that isn't placed

A bad call in a miscounted or open row is listed with a run of stays, such as "A1 to A6". The drawings
and the stays' cards follow that list.

- **The run** has each stay in reach that the call could be for, if the row's slips were all missed
  calls or all extra ones, and any stay between them. An open row is taken to have missed none.
- **In a row with N calls too many,** ended or open, the run for each of its first N calls also goes
  back to the end of the row that it began from. The run for each of its last N goes on to the other
  end. That takes in stays that were skipped or added later.
- **A removed stay is never listed.** If all that a call was counted at have gone, the nearest stay on
  either side is, and the run still goes out to the row's end where the rule above says so.
- **It can still miss the bad stay** if a row had both a missed call and an extra one, such as a tap on
  a skipped stay. They cancel in the count, so the run is too short, or the row counts right and its
  calls go to the wrong stays. It can also miss while an open row has had an extra call and hasn't yet
  run over, or if the call was for a stay in another row or one that the pattern doesn't have.

## Stays that are out of reach

- **Marking.** "Out of reach…" marks or clears a block of stays, from one side or both. It takes two
  opposite corners, or one for a single stay. It's refused while a row is open, or if a corner is
  outside the grid. Afterward, no earlier row end or retest can be taken back. Marks are saved, go
  into backups and are copied with the pattern.
- **Sounding.** The cursor skips the stays that are marked from the round's side, and a row needs a
  call for each of the rest. Directions to a stay still count them all. A row with nothing in reach
  isn't offered, and the cursor skips it without changing ends.
- **Key <kbd>0</kbd>,** or "Can't reach", counts as a call but is never a test. If the row counts
  right, it marks that stay from that side, and taking back the row end removes the mark.
- **Earlier work.** A pass is judged for good by the marks that it began with. A marked stay keeps
  its tests, result and cluster, and can be retested from either side.
- **Showing it.** Each view shades the stays that are out of reach from its side, and a stay's card
  gives its marks.
- **The sheet.** A stay with no result that's marked from both sides goes on the work list, and a
  notice counts those. Any other with no result in a confirmed row is "Still to tap". A side doesn't
  lack a row that's wholly marked from it, and a row that's wholly marked from both needn't be
  tapped.

## Mending a pattern

- **Adding or removing.** "Add or remove a stay…", under "This plate", turns a gap into a stay or a
  stay into a gap, in any row and at any stage. An added stay has no result and no marks, and a
  removed stay's marks go with it. Afterward, no earlier row end or retest can be taken back. The new
  pattern is saved, goes into backups and is the one that's copied.
- **It's refused,** with the reason, while a row is open, for a place outside the grid, for a stay
  that has a test or a note, and for a row's only stay.
- **The cursor.** A row that's about to be tapped begins from the same end with its new count, or is
  skipped if it has nothing left in reach. A round that's over stays over.
- **Earlier work.** A pass is judged for good by the stays that its row had then. A miscounted row
  stays unconfirmed until it's tapped again, even if the change explains the miscount. A confirmed row
  stays confirmed, and a stay that's added to it is "Still to tap".

## The rules, and what's proved

A *pass* is one trip along a row, and a *round* is one trip over the plate from one side. A *test* is a
stay's call in a pass that counted right, or a retest. A *bad* call is doubtful or broken, and a
*suspect* is a stay with a bad test. A *mark* says that a stay is out of reach from one side.

The proofs know only which keys were pressed. If one call is missed and another is doubled in the same
row, it counts right, and the calls between them go to the wrong stays.

**A stay keeps its identity from either side.** Its name is its row's letter and its column's number,
counted from the left inside the firebox. It's proved that a stay's positions in the two views are
mirror images, with the numbers rising to the right from inside, that no two stays share a position or
a name, and that writing one stay's note changes no other's.

**The page keeps the inspector's place.** It's proved that:
- A call adds just that call, and taking one back removes just the last. No other move of the cursor
  adds, loses or alters a call.
- In a row that counts right, each call becomes a test of the stay that the cursor was on, except
  for "Can't reach", which becomes none.
- The next row starts with no calls, from the other end. The cursor goes down the plate and then on
  from the top, passing over rows that this round has been along or that have nothing in reach. The
  round is over only when no row is left.
- A new round begins at the inspector's left, in the top row that has a stay in reach, and never takes
  an earlier round's number.

**Changing a mark never moves a call, alters a result or changes whether a row counted right.** It's
proved that:
- Marking or clearing changes just the stays in the block, from just the chosen sides. It leaves every
  ended pass and retest as it was, and does nothing in an open row. Results and counts are worked out
  from those alone.
- The cursor skips just the stays that are marked from the round's side.
- A row end marks just the stays that were called "Can't reach", and only if it counts right. Taking
  it back puts that row's marks back to those that it began with. No other move of the cursor, and no
  entering of a retest, changes a mark.

**Adding or removing a stay changes no other stay, and no earlier work.** It's proved that:
- Just that place gains or loses its stay, and it's left with no result and no marks. The grid, the
  other marks and the notes are as they were. No place moves in either view, and a name comes from the
  place alone.
- No row ever loses its last stay.
- A change is refused just when a row is open, the place is outside the grid, or the stay has a test
  or a note or is its row's only one. A change that's refused changes nothing.
- Each ended pass keeps its calls and the stays that they're counted against. So every stay has the
  same tests, and every row is confirmed or unconfirmed as it was.
- A row that's about to be tapped starts from the same end, or gives way to the next if it has nothing
  in reach. A miscount or a round that's over stays so, and no earlier entry can be taken back.

**A stay that nobody tapped never has a result.** It's proved that a stay has none if it hasn't been
retested, and each pass along its row either skipped it or had "Can't reach" in its place.

**A row with too many or too few calls stays unconfirmed.** It's proved that:
- A row is confirmed just when its latest pass has one call for each stay that was in reach as that
  pass began.
- A miscounted pass gives no stay a result, and no call is taken until someone chooses what to do. An
  extra call never spills into the next row.
- Each bad call in a miscounted or open row is kept as "not placed". One from a miscounted row stays
  so, even after the row is tapped again.
- Such a call is listed with just the stays that the rule above gives.
- **If a row ran over only by extra taps, each bad call is listed with the stay that it was for,** so
  long as that stay is on the plate. The taps may be on stays that were skipped or added later, or
  doubled, but the hammer must have missed no stay in reach and never turned back.
- A bad call that came after the row's last stay in reach is flagged, since it may be from the next row.

**When two tests disagree, both are kept and the worse is displayed.** It's proved that:
- A stay's record has each of its tests and retests, with its round, side and call, and nothing else.
- Its result is the worst of those calls, and it's shown as disputed just when any two differ.
- No step changes a test, except for taking back the latest entry if that's a row end or a retest.
  None changes the pattern, except for adding or removing a stay.
- Only the visit that made that entry can take it back. A visit is one tab's time at the plate.
- The function that deletes a plate is called only after a yes. This one relies on Stet's experimental
  model of a page.

**Neighboring suspects are grouped.** It's proved that a stay's neighbors are the eight round it, or
six if the rows are staggered, and that any two neighboring suspects are in the same cluster. Each
cluster is two or more suspects in one piece, and touches no other. They're numbered by most broken
stays, and then by size.

**The report leaves nothing out.** Printing it is only tested. Of the report as it's worked out, it's
proved that:
- Every stay that a test called doubtful or broken is on the work list, with its worst call, its
  cluster, its note and a line for each of its tests.
- Every bad call that isn't placed is on it too, and so is every stay that has a note.
- If the work list has a broken call, then either the total for "Broken" isn't 0, or the one for "Not
  placed" isn't and a notice goes under the totals. The same goes for a doubtful call.
- A stay with no result that's marked from both sides is on the work list as out of reach, and a
  notice goes under the totals.
- **The sheet looks complete only if every stay has a result or is on the work list as out of reach.**
  One result, from either side, is enough for a stay.
- The sheet warns that the test isn't complete in these cases, and no others:
  - A stay has no result, and isn't marked from both sides.
  - A row is unconfirmed or open, or has a stay in reach and hasn't been tapped.
  - Rows have been ended from both sides, and a row isn't confirmed from a side that can reach it. It's
    confirmed from a side if its latest ended pass from there counted right, in whichever round, even
    if every call was "Can't reach".
- The warning names each unconfirmed row. Its lists of the rows that each side lacks, and of the stays
  still to tap, are only tested.

**A printed drawing can be read.** It's never split. It's proved that for any plate, the type that's
chosen for the row letters, column numbers, edge names and clusters' numbers comes to at least 8 px,
when the drawing is fitted into 720 px by 80 mm. That they're drawn in that type, whole and apart, is
only tested. Where the column numbers don't all fit, the sheet gives 1 and the multiples of 5. The
stays still shrink with the drawing, so on a large plate a cluster's number can cover part of a
neighbor that isn't a suspect. Where they're printed less than about 20 px apart, the shading is
finer, and broken and doubtful stays are larger and edged in black. Their size is tested, and the rest
was judged from pictures in color and in gray.

**Where the proofs stop.** Apart from deleting, they're about what the page works out, and not what it
shows, saves or prints. They don't rule out a crash. These are only tested:
- that every line of the work list is printed, and on one page. The tests read Chromium's PDFs, from
  the button and from the browser's own printing, and nothing has been printed on paper.
- that no press scrolls the page or moves a key, which was on Chromium's emulation of a phone
- that a tab comes back on its own plate
- that a key or a button makes its move, that the result is saved, and that nothing else overwrites or
  removes a saved plate, as when another is deleted or its names are edited
- that a visit ends when its tab leaves the plate. Going to another site and back was tried by hand.
- which places have a stay, and whether a row is open. The proofs take the code's word for both.
- that the screens and the printed sheet draw what they're given, in the right place, and offer only
  the rows in reach
- which stays are lit as tapped in this round, and the marks that a card gives
- how a name is spelled, and which edge of a plate is its front
- the totals' figures, the order of the suspects, the directions to a stay and each round's summary
- the wording for a call that isn't placed, such as "E5 to E7", the notices' words and numbers, and
  the rest of the warning's words
- which reason is given when a stay can't be added or removed
- setting up a pattern, reading a place or a block's corners, copying a pattern and its marks, backups,
  and the words that are spoken

The tests check what's sent to the browser's voice, but nobody has listened to it, so try "Say my
place" before you start.

**Checked at run time.** A saved plate or a backup is refused as it's read if it's larger than 26 by
60, has a test of a row or a stay that isn't on the plate, has an ended row that's missing from its
logbook, has rounds that are out of order, has a cursor that doesn't skip just the marked stays, or has
a removed stay in a pass that's open or can be reopened. A new plate or a backup is also refused if a
row has no stays.

## Limits

- A reload needs the network.
- A double click on a retest enters two.
- A gap in the wrong column can't be moved once its row is confirmed.
- A copied plate keeps its name when its kind is changed.
- A plate and its older backup can look alike in the list.
- Very long non-Latin names can stop a backup from being saved.
- Two tabs lost calls that were 50 ms apart, and none at 200 ms.

## Choices that the brief left open

- Ending a row takes a fourth key. A cursor that turned by itself could never see a miscount.
- One missed call and one doubled call in the same row cancel out, and no count can catch that.
- A miscount makes a row unconfirmed even if an earlier round confirmed it. The earlier results still
  show. Retests of single stays never confirm a row.
- A bad call in a miscounted or open row is "not placed". It's listed with the stays that it could
  belong to. It has a total of its own, and isn't counted in the other totals or the clusters.
- Neighbors are the eight stays round one in a square pattern, or the six in a staggered one. Two
  suspects are enough for a cluster.
- "Can't reach" and a call in a miscounted row aren't tests, and a blank note isn't a note, so none of
  them stops a stay from being removed.
- "Added B2." is shown and spoken. The voice goes on to give the inspector's place, if that has changed.
- A block can be marked from both sides at once, and its corner may be at a gap. "Mark" and "Clear"
  settle the earlier entries even if every stay was already that way.
- Clearing a mark never moves the cursor back to a row, or reopens a round that's over. A round that's
  still going comes back for that row, if it hasn't been along it.
- "Next is stay 2 of 4" counts the stays in reach. The spoken "Next is stay 3 from the back" is a
  direction, and counts them all. "Can't reach" has no tone.
- A stay is lit as tapped in this round if it has a call in the open row or in one that counted right.
  A miscounted row lights none, and nor does "Can't reach".
- A copied pattern keeps the marks of the stays that it still has. Choosing another kind of plate drops
  them, and asks first.
- Opening "New plate with this pattern…" counts as leaving the plate, even if it's then canceled, and
  so does going to another site.
- Two tabs can work on one plate, with no lock, so the later save wins. That loses a change if both
  make one at nearly the same moment, and nobody is told. It also does if one tab saves while the other
  says that it isn't saving, and that tab's warning says so.

## The code

    stet run --watch                 # serves the page on port 8080
    stet prove --thorough            # proves the claims
    stet test --thorough --scripts   # runs the tests, some of them in Chromium
    stet release                     # writes the site to site/dist

It's all in site/src. Read the rules first: `pattern`, `call`, `reach`, `logbook`, `sounding`,
`moves`, `plate`, `groups`, `suspects`, `strays`, `survey`, `work_list` and `frame`. The saved plates
are in `shelf`, and the views start at `app`.

The scripts in test/ print the built page from a real Chromium, and need Python 3. The longest work
lists take about five minutes, so they're in slow/. After `stet build`, run
`SITE=site/tmp/site slow/print_longest_lists.py`.

The page uses Stet's look, icons, tabs, menus, dialogs, toasts, shortcuts, uploads, data table and
zoomable frame. The sounding screen does without that frame, since a zoomed plate could hide the
cursor. A stay, a place or a corner is named in a plain field and not the combobox, since its whole
name is at most three characters.
