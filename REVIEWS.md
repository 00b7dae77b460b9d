# Reviews

## 2027-01-08, at b411a6e

Two bugs, both in the printed work list. Each case starts from a new "Other plate", tapped first from
inside. Sizes are rows by columns, digits are keys, and a dot is Enter.

### Bugs

**1. The "Print" button leaves out nearly all of a long work list, broken stays included.**

- Input: 10 by 18. Mark F1 to J18 from both sides. Press `331111111111111111.` and
  `111111111111111113.`, and call rows C, D and E sound. Open "Report", press "Print", and save as PDF.
- Right answer: 93 lines, which are A1, A2 and B1 as broken, and 90 stays that are out of reach.
  SPEC.md asks for a printed work list, and README.md says that every bad stay is on it.
- What it did: the work list has A1 alone, and then "[… +92]". Blank pages follow, and the last has
  the place to sign. A2 and B1 have no line and no tick boxes, while the first page says "Broken 3" and
  "See the work list".
- In a window of 1280 by 800, a list of 83 lines printed whole, and one of 84 printed 7. The case above
  printed 1 line at 390 by 800 and 1920 by 1080 too. On a like plate, pressing "Print" again, or
  scrolling down first, didn't bring the rest back. Ctrl+P printed all 93.
- To see it, press the button in a real Chromium, and read the PDF that it saves. `--kiosk-printing`
  saves one without asking, and `--ozone-platform=headless` in place of `--headless` needs no screen.
  A PDF from DevTools' `Page.printToPDF` has every line, and no test presses the button.

**2. A line of the work list is cut in two at the foot of a page, and the rest has no stay's name.**

- Input: 1 by 30. Press `3` 15 times, `1` 15 times, and Enter. Retest A14 as sound, and give it the note
  "weeps". Print it on Letter paper, with Chromium's default margins.
- Right answer: A14's directions, tests and note are beside its name and its tick boxes, since that's
  where the inspector judges it.
- What it did: page 2 ends with A14 and its boxes, without the note. Page 3 begins with "stay 14 from
  the datum end" and "weeps", with no name, just above A15.
- A test can be cut off in the same way. On an 18 by 32 plate after two rounds, one page ended with
  "H20, Broken, Round 1, inside: sound" and the boxes, and "Round 2, outside: broken" was on the next.

### For the owner to decide

These follow README.md or a ticket, but could hurt someone.

1. **Should a call that isn't placed name a stay that was added or skipped at the row's end?** 1 by 4,
   with a gap at A4: `1113.`, and then add A4, which explains the miscount. The work list has the broken
   call at "A3, or close by, or in the next row tapped", and never names A4. It can be far out. 1 by 10,
   with A1 to A5 marked from inside but tapped anyway: `3111111111.` lists A1's call at "A6, or close by".
2. **Should a row of "Can't reach" count as confirmed from that side once its marks are cleared?**
   2 by 3: `111.111.`, "Sound it from outside", `111.000.`, and clear B1 to B3 from outside. The sheet
   has no warning and no shading, and says "Round 2, from outside, confirmed 2 rows", though nothing in
   row B was tapped from there. Likewise, a stay that's added after both sides are done needs a test
   from only one.
3. **Should a pattern whose gap is in the wrong column be mendable once its row is tapped?** 1 by 4, with
   a gap at A3 that's really at A2: `131.` counts right, so A3's broken call goes to A2. A3 can be added,
   but A2 can't be removed, since it has a test. The only way to correct the sheet is a new plate.
4. **Should a double click on a retest count once?** One on "Broken" enters two retests, and only the
   second can be taken back. On the wrong stay, that leaves it broken for good.
5. **Should a tab be told when another overwrites its work?** A call was lost with no warning when two
   tabs were sent a key 50 ms apart, where README.md says about 20 ms. None was lost at 200 ms. And when
   one tab's saves were made to fail for a while, it later erased a row of three doubtful stays that the
   other had ended. The tab that lost the row never showed a warning.

### What was tried

All of it was on the built page in Chromium 156. Printing was to PDF and not to paper, and nobody
listened to the voice. Nothing else went wrong in:

- 29 random sessions of 70 steps, checked against a separate model, on square and staggered plates. The
  steps were calls, miscounts, take-backs, retests, marks, added and removed stays, rounds and reloads.
- 26 by 60, after four rounds and with every stay a suspect. A key took 35 to 60 ms, and none was lost
  from a burst of keys followed by a reload.
- Two tabs taking turns, one brought back by Back or from being frozen, a plate deleted under another
  tab's dialog, and a browser that was killed in an open row.
- Backups that were opened after a delete, opened twice, cut short, doubled or empty.
- The number pad, keys with Shift, Ctrl or Alt, double clicks and taps in dialogs at five sizes, odd and
  long names, and printing in dark mode.

## 2027-01-08, a second review, at 0b257ce

Three more bugs. The code is as it was, so the two above are still open. Cases are written as above.

### Bugs

**1. After a reload, a tab can be on another plate, and its calls go into that plate's record.**

- Input: set up a 2 by 3 named "One", and press `111.`. Set up another named "Two", and close the tab.
  Open the page in a new tab, which comes up on "Two", and press `111.`. In a second tab, click "All
  plates" and then "One", just to look, and close that tab. Reload the first tab, and press `131.`.
- Right answer: the first tab is still on "Two", whose B2 is broken, and "One" is unchanged. SPEC.md
  says that the page keeps the inspector's place, and setup.tests has "opening another plate in another
  tab doesn't redirect this one's calls".
- What it did: the tab came back on "One", with the keys on and the cursor on B3 as before. Only the
  title differed, and the voice said "Count agrees." B2 of "One" is now broken, in a confirmed row, and
  once the plate is left that can't be taken back. "Two" has "0 to judge".
- A plate made by "New plate with this pattern…" keeps its original's names, so even the title can be
  the same. A tab in which "Two" had been picked from the list stayed on it.

**2. On a phone, a key press scrolls the page, and the next press in that spot is on another key.**

- Input: a touch screen with 390 by 664 for the page, as on a phone whose browser shows its bars. Tap
  "Try the example", and don't scroll. Tap the middle of "Sound" seven times, in the same spot.
- Right answer: row E goes from 11 calls to 18, and the page says "End of row Echo." The assistant
  finds the keys by feel, and app.tests has "the keys never move under a finger".
- What it did: the first tap counted, and the page jumped by 119 px, which put "Take back" under the
  finger. The other six taps each erased a call. Row E was left with 6, and the cursor on E12.
- The other keys do the same. On a 6 by 10 opened from the list, two taps on "Doubtful" entered doubtful
  and "Can't reach". With eight sound calls after them the row was confirmed, with no cluster, and A2
  was "Still to tap" and not on the work list. Two taps on "Broken" ended the row 9 short. The voice
  does say what was entered.
- The taps went wrong at 360 by 640, 375 by 667 and 412 by 700 too, and with a mouse at 683 by 600. At
  390 by 740 and 390 by 800, the page moved too little to matter.
- "Begin sounding" also leaves a small screen scrolled down past the plate. At 375 by 553, the first tap
  then moved the page the other way, and four more in that spot hit no key.

**3. "Download a backup" saves nothing if the plate's names are very long and not in Latin letters.**
This one will be rare.

- Input: give both "Locomotive" and "Plate name" 60 of "Я", or 42 of "機". The fields allow 60. Choose
  "Download a backup".
- Right answer: a file is saved, or the page says that none was.
- What it did: no file was saved, and the page said nothing. It worked with 55 of "Я", 38 of "機" and 60
  of "x". This was on Linux.

### For the owner to decide

1. **Should the page work with no network?** Once it's loaded, all three screens do. But a reload while
   offline gives the browser's error page, so the test can't go on and no backup can be made until the
   network is back. Opened from a file, it says "Put it on a web server." README.md says only that it
   needs no server.
2. **Should the list tell a plate from an older backup of it?** 2 by 3: `131.111.`, download a backup,
   sound it from outside with `111.111.`, and open the backup. The list has two entries that read alike,
   word for word, and only one has round 2. Deleting the wrong one can't be undone.
3. **Should a name that nobody typed follow the kind of plate?** Begin a "Left side" with no name, choose
   "New plate with this pattern…", and change the kind to "Right side". The form's name stays "Left side",
   so the right side's sheet is titled "Left side", and nothing on it says "Right side".

### What was tried

All of it was on the built page in Chromium 156. Phones were Chromium's emulation with touch events, and
not real ones. Nobody listened to the voice. Nothing else went wrong in:

- Scrolling through a work list of 1,560 lines, and one of 180 on a phone, and sorting a short one by each
  column. By DevTools' `Page.printToPDF`, the 1,560 printed whole on Letter, and the 180 on A4, A5 and
  sideways too.
- The setup form, with clicks and drags while zoomed, a double click on "Begin sounding", and sizes that
  are blank, 0, 27, negative or not whole.
- Notes that were edited in the middle, typed through an input method, cut at the limit or full of markup.
- Digits while the menu or the question about deleting is up, which aren't calls, and a French keyboard,
  which needs Shift for them.
- Backups with a byte order mark or new line ends, which open, and UTF-16, 30 MB of noise and deep
  nesting, which are refused.
- 121 saved plates of 18 by 32, where a key took about 25 ms and the list 0.7 s, and three other locales
  and time zones.
