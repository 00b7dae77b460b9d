# Boiler Stay Sounding

A steam locomotive's firebox is held by hundreds of rods called *stays*. They stand in rows across
each of its walls, and a wall is called a *plate*. To check a plate, an inspector taps each stay with
a hammer and makes a *call*, which is "sound", "doubtful" or "broken". That can be done from either
*side*, inside the firebox or outside it.

This page is for the assistant who records the calls, with one key for each. It keeps the inspector's
place, catches a slipped count and finds bad stays that lie together. Then it prints a *sheet*, which
has a drawing of each side and a *work list* of the stays to look at. The page records what was
called, and leaves every judgment to the inspector.

## Starting the page

The page is written in Stet, and does all its work in the browser. Run this in the project's folder,
and open http://127.0.0.1:8080.

    stet run --watch

To put it on a web host, run `stet release` and upload site/dist.

## Sounding a small plate

"Try the example" opens a plate that's half done. These steps make one from the start.

1. Click "Set up a plate". Choose "Other plate" as the kind, enter 2 rows and 4 columns, and click
   "Begin sounding". The *cursor*, a ring round the stay to tap next, is on A1. A stay's name is its
   row's letter and its column's number, counted from the left inside the firebox.
2. The keys are <kbd>1</kbd> for sound, <kbd>2</kbd> for doubtful and <kbd>3</kbd> for broken, and
   <kbd>Backspace</kbd> takes a call back. Press `1 3 1 1`. The page says "End of row Alpha" aloud,
   since its count has run out.
3. Press <kbd>Enter</kbd>, as you would when the inspector reaches the end of the row. There was one
   call for each stay, so the row *counts right* and is *confirmed*. The cursor turns, and is on B4.
4. Now miss a call: press `1 1 1` and <kbd>Enter</kbd>. The page says "Stop. Row Bravo is 1 short."
   The row is *miscounted*, and the keys stop until you choose to tap it again or go on.
5. Click "Tap row B again", and press `1 2 1 1` and <kbd>Enter</kbd>. That ends the first *round*,
   which is one trip over the plate from one side.
6. Click "See the report". The sheet counts 6 sound stays, 1 doubtful and 1 broken. The two bad ones
   are neighbors, so they make a *cluster*, and this is the work list:

   | Stay | Called | Cluster | Tests and notes |
   |-|-|-|-|
   | A2, stay 2 from the datum end | Broken | 1 | Round 1, inside: broken |
   | B3, stay 2 from the far end | Doubtful | 1 | Round 1, inside: doubtful |

   The words after each name are *directions* to the stay. An "Other plate" has a "datum end" at
   column 1, and a "far end" opposite.
7. Click "Print". Each line has boxes for the inspector to tick on paper.

A plate has three screens. You have used "Sounding" and "Report". The third, "Both sides", rings the
same stay in the inside and outside views. It shows that stay's *card*, which lists what has been
heard of it, and takes a note or a *retest*, which is a call for that stay alone.

## The other words that are used here

- A plate's *pattern* is a grid of *places*, each of which has a stay or is a *gap*. If it's
  *staggered*, every second row is moved along by half a place.
- A *mark* says that the hammer can't reach a stay from one side. From a side where it has no mark,
  the stay is *in reach*. "Can't reach" is a fourth call, for a stay that turns out not to be.
- A *pass* is one trip along a row. The row is *open* from its first call until Enter makes a *row
  end*. It has *run over* if it has too many calls, and is *unconfirmed* if its latest pass was
  miscounted.
- A *test* is a retest, or a stay's call in a pass that counted right. "Can't reach" is never a test.
  A stay's *result* is the worst call in its tests.
- A *bad* call is doubtful or broken, and a *suspect* is a stay with a bad test. A bad call in a
  miscounted or open row is *not placed*, since nobody knows for sure which stay it was for.
- Under its totals, the sheet may have two *notices*. One counts the calls that aren't placed, and the
  other the stays that are out of reach and have no result. It may also have a *warning* that the
  plate's test isn't complete.
- A *visit* is one browser tab's time at a plate, and a *backup* is a file with a plate's whole record.

## What is proved, and what is only tested

A proof covers every plate and every order of key presses, and a test covers the cases that it tries.
In short, it's proved that:

- A stay keeps its identity from either side.
- The page keeps the inspector's place, and a stay that nobody tapped never has a result.
- A row with too many or too few calls stays unconfirmed.
- When two tests disagree, both are kept and the worse is the result.
- Changing a mark, or adding or removing a stay, alters no earlier test.
- Neighboring suspects are grouped.
- The sheet, as it's worked out, leaves out no bad call, and looks complete only if every stay has a
  result or is on the work list as out of reach.

[The rules](#the-rules) give the exact terms, after the words "It's proved that". Take any other rule
there as only tested.

The proofs know only which keys were pressed, and not what the hammer did. Apart from the one on
deleting a plate, they're about what the page works out, and not what it shows, saves or prints. They
don't rule out a crash. They take the code's word for which places have a stay, and for whether a row
is open. Those two facts are only tested, and so are these:

- **The controls.** Tests check that each makes its move, that only rows in reach are offered, and
  which reason a refusal gives. They cover setting up a pattern, copying one with its marks, and
  reading typed names. That the keys keep still was tested on Chromium's emulation of a phone.
- **Saving.** Tests check that a move is saved, and that nothing else overwrites or removes a plate, as
  when another is deleted or renamed. They cover backups, which plate a tab comes back on, and when a
  visit ends. Going to another site and back was tried by hand.
- **What's shown.** Tests check that the screens and the sheet draw what they're given, in the right
  place. They cover which stays show as tapped, a card's marks, how a name is spelled, and which edge
  of a plate is its front.
- **The sheet's words and figures.** Tests check the totals, the order of the suspects, the directions,
  each round's summary and the wording for a call that isn't placed. They cover the words and numbers
  in the notices and the warning, and the rows and stays that the warning says are lacking.
- **Printing.** Tests read Chromium's PDFs, and nothing has been printed on paper. They check that the
  drawings' labels are in the chosen type, whole and apart, and the size of bad stays. How a crowded
  drawing looks was otherwise judged from pictures in color and in gray.
- **The voice.** Tests check the words that are sent to it, but nobody has listened, so try "Say my
  place" before you start.

## The rules

### Setting up a plate

A new plate starts from the typical shape for its kind, and you click stays in or out until it matches
the real one. The form outlasts a reload, but not the closing of its tab. Choosing another kind of
plate starts the pattern again and drops its marks, and asks first.

For the next examination, "New plate with this pattern…", under "This plate", copies the pattern as it
now is. The copy keeps the marks of the stays that it still has.

It's proved that a stay's positions in the two views are mirror images, with the numbers rising to the
right from inside. No two stays share a position or a name, and writing one stay's note changes no
other's.

### Sounding

Ending a row takes a key of its own, since a cursor that turned by itself could never see a miscount.
A stay is lit in blue if this round has a call for it in the open row or in one that counted right. A
miscounted row lights none, and nor does "Can't reach".

A plate opens at the top of the page, and no press scrolls it or moves a key, though the layout may
change when a miscount or a round's end stops the keys.

It's proved that:

- A call adds just that call, and taking one back removes just the last. No other move of the cursor
  adds, loses or alters a call.
- In a row that counts right, each call but "Can't reach" becomes a test of the stay that the cursor
  was on.
- The next row starts with no calls, from the other end. The cursor goes down the plate and then on
  from the top. It passes over rows that this round has been along or that have nothing in reach,
  without changing ends for them. The round is over only when no row is left.
- A new round begins at the inspector's left, in the top row that has a stay in reach, and never takes
  an earlier round's number.
- A row is confirmed just when its latest pass has one call for each stay that was in reach as that
  pass began. So a retest never confirms a row, and a miscount makes a row unconfirmed even if an
  earlier round confirmed it, though the earlier results stand.
- A miscounted pass gives no stay a result, and no call is taken until someone chooses what to do. An
  extra call never spills into the next row.

### Results and clusters

It's proved that:

- A stay's record has each of its tests, with its round, side and call, and nothing else. Its result
  is the worst of those calls, and it counts as disputed just when any two differ.
- A stay has no result if it hasn't been retested, and each pass along its row either skipped it or
  had "Can't reach" in its place.
- A stay's neighbors are the eight round it, or six if the pattern is staggered. Any two neighboring
  suspects are in the same cluster. Each cluster is two or more suspects in one piece, and touches no
  other. They're numbered by most broken stays, and then by size.

### Taking an entry back

Calls in an open row can always be taken back. A visit ends when its tab leaves the plate or is
reloaded. Changing among the three screens isn't leaving. Going to another site is, and so is opening
"New plate with this pattern…", even if it's then canceled.

It's proved that:

- No action changes a test, except for taking back the latest entry if that's a row end or a retest.
  Only the visit that made that entry can take it back.
- After marks are set or cleared, even if every stay was already that way, no earlier row end or
  retest can be taken back. The same goes for adding or removing a stay.

### A bad call that isn't placed

Such a call has a total of its own, and isn't counted in the other totals or the clusters. It's listed
with a *run* of stays, such as "A1 to A6", and the drawings and the cards follow that list.

1. The run has each stay in reach that the call could be for, if the row's slips were all missed calls
   or all extra ones, and any stay between them. An open row is taken to have missed none.
2. In a row with N calls too many, ended or open, the run for each of its first N calls also goes back
   to the end of the row that it began from. The run for each of its last N goes on to the other end.
   That takes in stays that were skipped or added later.
3. A removed stay is never listed. If all that a call was counted at have gone, the nearest stay on
   either side is, and the run still goes out to the row's end where step 2 says so.

It's proved that:

- Each such call is kept, and its run has just the stays that those steps give. One from a miscounted
  row stays not placed, even after the row is tapped again.
- If a row ran over only by extra taps, each bad call is listed with the stay that it was for, so long
  as that stay is on the plate. The taps may be on stays that were skipped or added later, or doubled,
  but the hammer must have missed no stay in reach and never turned back.
- A bad call that came after the row's last stay in reach is flagged, since it may be from the next row.

### Stays that are out of reach

"Out of reach…" marks or clears a block of stays, from one side or both. It takes two opposite
corners, or one for a single stay. A corner may be at a gap, but one outside the grid is refused. Each
view shades the stays that are marked from its side, and a stay's card gives its marks. A marked stay
can still be retested from either side.

A row with nothing in reach isn't offered for tapping. "Next is stay 2 of 4" counts the stays in reach.
Directions to a stay count them all, as does the spoken "Next is stay 3 from the back". The key for
"Can't reach" is <kbd>0</kbd>, and unlike the other calls it has no tone.

Clearing a mark never moves the cursor back to a row, or reopens a round that's over. A round that's
still going comes back for that row, if it hasn't been along it.

It's proved that:

- Marking or clearing changes just the stays in the block, from just the chosen sides, and is refused
  in an open row.
- It leaves every ended pass and retest as it was, and results and counts are worked out from those
  alone. So a pass is judged for good by the marks that it began with, and a marked stay keeps its
  tests, result and cluster.
- The cursor skips just the stays that are marked from the round's side.
- A row end marks just the stays that were called "Can't reach", from the round's side, and only if
  the row counts right. Taking it back puts that row's marks back to those that it began with. No
  other move of the cursor, and no entering of a retest, changes a mark.

### Adding or removing a stay

"Add or remove a stay…", under "This plate", turns a gap into a stay or a stay into a gap, in any row
and at any stage. A refusal gives its reason. Otherwise words such as "Added B2." are shown and spoken,
and the voice goes on to give the inspector's place, if that has changed.

It's proved that:

- A change is refused just when a row is open, the place is outside the grid, or the stay has a test
  or a note or is its row's only one. So "Can't reach", a call in a miscounted row and a blank note
  don't stop it. A change that's refused changes nothing.
- Just that place gains or loses its stay, and it's left with no result and no marks. The grid, the
  other marks and the notes are as they were. No place moves in either view, and a name comes from the
  place alone.
- No other action changes the pattern, and no row ever loses its last stay.
- Each ended pass keeps its calls and the stays that they're counted against. So every stay has the
  same tests, and every row is confirmed or unconfirmed as it was, even if the change explains a
  miscount.
- A row that's about to be tapped starts from the same end with its new count, or gives way to the next
  if it has nothing in reach. A miscount or a round that's over stays so.

### The sheet

The warning lists as "Still to tap" each stay in a confirmed row that has no result and isn't marked
from both sides, such as one that was skipped or has been added since.

Of the sheet as it's worked out, it's proved that:

- Every suspect is on the work list, with its worst call, its cluster, its note and a line for each of
  its tests. Every bad call that isn't placed is on it too, and so is every stay that has a note.
- If the work list has a broken call, then either the total for "Broken" isn't 0, or the one for "Not
  placed" isn't and its notice is there. The same goes for a doubtful call.
- A stay with no result that's marked from both sides is on the work list as out of reach, and its
  notice is there.
- The warning names each unconfirmed row, and it's given in these cases and no others:
  - A stay has no result, and isn't marked from both sides. One result, from either side, is enough.
  - A row is unconfirmed or open, or has a stay in reach from either side and hasn't been tapped.
  - Rows have been ended from both sides, and a row isn't confirmed from a side where it has a stay in
    reach. It's confirmed from a side if its latest ended pass from there counted right, in whichever
    round, even if every call was "Can't reach".

### Printing

"Print" and Ctrl+P both print both views and every line of the work list. A line is split between pages
only if it's taller than a page, and a drawing is never split. Where the column numbers don't all fit,
the sheet gives 1 and the multiples of 5. Where stays are printed less than about 20 px apart, the
shading is finer, and broken and doubtful stays are larger and edged in black.

It's proved that for any plate, the type that's chosen for the row letters, column numbers, edge names
and clusters' numbers comes to at least 8 px, when the drawing is fitted into 720 px by 80 mm.

### Saving, backups and tabs

Each key press is saved in the browser, as is each change to the marks or the pattern. "This plate"
downloads a backup, which has those too. If the browser isn't saving, the page says so, and on the
sounding screen that message lies over the foot of the plate.

A reload brings a tab back to its own plate, or to the list of plates if it was there. A new tab comes
up on the plate, or the list, that was last chosen in any tab.

A saved plate or a backup is checked as it's read. It's refused if its grid is too large, or if it has
any of these:

- a test of a row or a stay that isn't on the plate
- an ended row that's missing from its record of passes
- rounds that are out of order
- a cursor that doesn't skip just the marked stays
- a removed stay in a pass that's open or can be reopened

A new plate or a backup is also refused if a row has no stays.

It's proved that the function that deletes a plate is called only after a yes. That proof relies on
Stet's experimental model of a page.

## Limits

- A plate has at most 26 rows and 60 columns. The grid's size and stagger are fixed once you begin.
- A missed call and an extra one in the same row cancel, and no count can catch that. The extra one may
  be a doubled call, or a tap on a skipped stay. If the row then counts right, the calls between them
  go to the wrong stays. If it doesn't, a bad call's run can be too short to have the bad stay.
- A run can also miss the bad stay while an open row has had an extra call and hasn't yet run over, or
  if the call was for a stay in another row or one that the pattern doesn't have.
- A gap in the wrong column can't be moved once its row is confirmed.
- A double click on a retest enters two.
- Stays shrink with the printed drawing, so on a large plate a cluster's number can cover part of a
  neighbor that isn't a suspect.
- Two tabs can work on one plate, with no lock, so the later save wins. If both make a change at nearly
  the same moment, one is lost and nobody is told. Calls were lost when they were 50 ms apart, and none
  at 200 ms. A change is also lost if one tab saves while the other says that it isn't saving, and that
  tab's message says so.
- A reload needs the network.
- A copied plate keeps its name when its kind is changed.
- A plate and its older backup can look alike in the list.
- Very long non-Latin names can stop a backup from being saved.
- Stet's pages are experimental, and this one has been tried only in Chromium.

## The code

    stet prove --thorough            # proves the rules
    stet test --thorough --scripts   # runs the tests, some of them in Chromium

It's all in site/src. Read the rules first, in this order:

- `pattern`, `call`, `reach`, `logbook`, `sounding`, `moves` and `plate` are a plate's record and the
  ways to change it.
- `groups`, `suspects`, `strays` and `survey` work out what the record says. A `Verdict` is a stay's
  result, and a `Stray` is a bad call that isn't placed. `stray_specs` states the rule for those.
- `work_list`, `sheet_notices`, `sheet_warning`, `sheet_rounds` and `frame` each work out one part of
  the sheet, and `sheet_proofs` has the proofs about the whole of it.

The saved plates are in `shelf`, and the views start at `app`. The symbols that they draw are in
`glyphs`. Spec functions and the tests' models may look like copies of the code that they check. Keep
them apart from it, so that one slip can't change both.

The scripts in test/ print the built page from a real Chromium, and need Python 3. The longest work
lists take about five minutes, so they're in slow/. After `stet build`, run
`SITE=site/tmp/site slow/print_longest_lists.py`.

The page uses Stet's look, icons, tabs, menus, dialogs, toasts, shortcuts, uploads, data table and
zoomable frame. The sounding screen does without that frame, since a zoomed plate could hide the
cursor. A stay, a place or a corner is named in a plain field and not the combobox, since its whole
name is at most three characters.
