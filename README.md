# Boiler Stay Sounding

A three-key record of a hammer test on the stays of a locomotive's firebox. The inspector taps each
stay and calls what they hear, and an assistant presses a key. The page keeps their place, catches a
slipped count, finds clusters of suspects and prints a marked plate with a work list. It records
what was called, and leaves every judgment to the inspector.

It runs in the browser, with no server. It's written in Stet, whose pages are experimental, and has
been tried only in Chromium.

## Using it

1. **Set up a plate,** or try the example. Start from a typical shape of up to 26 rows by 60 columns,
   and click stays in or out until it matches the real one.
2. **Sounding.** Press <kbd>1</kbd> for sound, <kbd>2</kbd> for doubtful and <kbd>3</kbd> for broken,
   as the cursor snakes down the plate. <kbd>Backspace</kbd> takes a call back. The page says "End of
   row Charlie" when its count runs out. Press <kbd>Enter</kbd> when *the inspector* reaches the end.
   If the two disagree, the keys stop until you choose to tap the row again or go on.
3. **Both sides** rings the same stay in the inside and outside views. It lists that stay's tests,
   and takes a retest or a note.
4. **Report** prints both views and the work list, with boxes for the inspector to tick on paper.

Each key press is saved in the browser. "This plate" downloads a backup, or copies the pattern for
the next examination.

## The rules, and what's proved

**A stay keeps its identity from either side.** Its name is its row's letter and its column's number,
counted from the left inside the firebox. It's proved that a stay's positions in the two views are
mirror images, and that no two stays share one. Drawing it at that position is only tested.

**A row with too many or too few calls stays unconfirmed.** It's proved that a row is confirmed just
when its latest pass has one call for each stay, that a miscounted pass gives no stay a result, and
that an extra call never spills into the next row. It's also proved that a doubtful or broken call in
a miscounted pass stays among the findings for its row, even after the row is tapped again. That each
call lands on the stay that the cursor showed is tested on generated sessions.

**When two tests disagree, both are kept and the worse is displayed.** It's proved that a stay's
result is the worst call that any of its tests gave it, and that every stay that a test called
doubtful or broken is among the suspects. It's proved that no step of sounding removes a test, except
for taking back the row end or the retest that has only just been entered. A whole plate is deleted
only after a yes.

**Neighboring suspects are grouped.** It's proved that the grouping loses and repeats no stay, that
each group is in one piece, and that no two groups touch. Which stays count as neighbors, and how the
groups become ranked clusters, are only tested.

All the rest is only tested: the cursor's path, the keys, the words that are spoken, the totals, the
drawings, the work list, saving and backups. The tests check what's sent to the browser's voice, but
nobody has listened to it, so try "Say my place" before you start.

## Choices that the brief left open

- Ending a row takes a fourth key. A cursor that turned by itself could never see a miscount.
- One missed call and one doubled call in the same row cancel out, and no count can catch that.
- A miscount makes a row unconfirmed even if an earlier round confirmed it. The earlier results still
  show. Retests of single stays never confirm a row.
- A bad call in a miscounted or open row is "not placed". It's listed with the stays that it could
  belong to, and isn't counted in the totals or the clusters.
- Neighbors are the eight stays round one in a square pattern, or the six in a staggered one. Two
  suspects are enough for a cluster.
- A pattern is fixed once sounding begins, so that a result can never come to mean another stay.

## The code

    stet run --watch                 # serves the page on port 8080
    stet prove --thorough            # proves the claims
    stet test --thorough --scripts   # runs the tests, some of them in Chromium
    stet release                     # writes the site to site/dist

It's all in site/src. Read the rules first: `pattern`, `call`, `logbook`, `sounding`, `groups`,
`suspects`, `strays` and `survey`. The saved plates are in `shelf`, and the views start at `app`.

The page uses Stet's look, icons, tabs, menus, dialogs, toasts, shortcuts, uploads, data table and
zoomable frame. The sounding screen does without that frame, since a zoomed plate could hide the
cursor. A stay is found with a plain field and not the combobox, since its whole name is at most three
characters.
