# Reviews

## 2027-01-08, at b411a6e

Two bugs, both in the printed work list. Each case starts from a new "Other plate", tapped first from
inside. Sizes are rows by columns, digits are keys, and a dot is Enter.

### Bugs

**1. The "Print" button leaves out nearly all of a long work list, broken stays included.**

- Input: 10 by 18. Mark F1 to J18 from both sides. Press `331111111111111111.` and
  `111111111111111113.`, and call rows C, D and E sound. Open "Report", press "Print", and save as PDF.
- Right answer: 93 lines, which are A1, A2 and B1 as broken, and 90 stays that are out of reach.
  SPEC.md asks for a printed work list, and README.md says that every bad stay is on it.
- What it did: the work list has A1 alone, and then "[… +92]". Blank pages follow, and the last has
  the place to sign. A2 and B1 have no line and no tick boxes, while the first page says "Broken 3" and
  "See the work list".
- In a window of 1280 by 800, a list of 83 lines printed whole, and one of 84 printed 7. The case above
  printed 1 line at 390 by 800 and 1920 by 1080 too. On a like plate, pressing "Print" again, or
  scrolling down first, didn't bring the rest back. Ctrl+P printed all 93.
- To see it, press the button in a real Chromium, and read the PDF that it saves. `--kiosk-printing`
  saves one without asking, and `--ozone-platform=headless` in place of `--headless` needs no screen.
  A PDF from DevTools' `Page.printToPDF` has every line, and no test presses the button.

**2. A line of the work list is cut in two at the foot of a page, and the rest has no stay's name.**

- Input: 1 by 30. Press `3` 15 times, `1` 15 times, and Enter. Retest A14 as sound, and give it the note
  "weeps". Print it on Letter paper, with Chromium's default margins.
- Right answer: A14's directions, tests and note are beside its name and its tick boxes, since that's
  where the inspector judges it.
- What it did: page 2 ends with A14 and its boxes, without the note. Page 3 begins with "stay 14 from
  the datum end" and "weeps", with no name, just above A15.
- A test can be cut off in the same way. On an 18 by 32 plate after two rounds, one page ended with
  "H20, Broken, Round 1, inside: sound" and the boxes, and "Round 2, outside: broken" was on the next.

### For the owner to decide

These follow README.md or a ticket, but could hurt someone.

1. **Should a call that isn't placed name a stay that was added or skipped at the row's end?** 1 by 4,
   with a gap at A4: `1113.`, and then add A4, which explains the miscount. The work list has the broken
   call at "A3, or close by, or in the next row tapped", and never names A4. It can be far out. 1 by 10,
   with A1 to A5 marked from inside but tapped anyway: `3111111111.` lists A1's call at "A6, or close by".
2. **Should a row of "Can't reach" count as confirmed from that side once its marks are cleared?**
   2 by 3: `111.111.`, "Sound it from outside", `111.000.`, and clear B1 to B3 from outside. The sheet
   has no warning and no shading, and says "Round 2, from outside, confirmed 2 rows", though nothing in
   row B was tapped from there. Likewise, a stay that's added after both sides are done needs a test
   from only one.
3. **Should a pattern whose gap is in the wrong column be mendable once its row is tapped?** 1 by 4, with
   a gap at A3 that's really at A2: `131.` counts right, so A3's broken call goes to A2. A3 can be added,
   but A2 can't be removed, since it has a test. The only way to correct the sheet is a new plate.
4. **Should a double click on a retest count once?** One on "Broken" enters two retests, and only the
   second can be taken back. On the wrong stay, that leaves it broken for good.
5. **Should a tab be told when another overwrites its work?** A call was lost with no warning when two
   tabs were sent a key 50 ms apart, where README.md says about 20 ms. None was lost at 200 ms. And when
   one tab's saves were made to fail for a while, it later erased a row of three doubtful stays that the
   other had ended. The tab that lost the row never showed a warning.

### What was tried

All of it was on the built page in Chromium 156. Printing was to PDF and not to paper, and nobody
listened to the voice. Nothing else went wrong in:

- 29 random sessions of 70 steps, checked against a separate model, on square and staggered plates. The
  steps were calls, miscounts, take-backs, retests, marks, added and removed stays, rounds and reloads.
- 26 by 60, after four rounds and with every stay a suspect. A key took 35 to 60 ms, and none was lost
  from a burst of keys followed by a reload.
- Two tabs taking turns, one brought back by Back or from being frozen, a plate deleted under another
  tab's dialog, and a browser that was killed in an open row.
- Backups that were opened after a delete, opened twice, cut short, doubled or empty.
- The number pad, keys with Shift, Ctrl or Alt, double clicks and taps in dialogs at five sizes, odd and
  long names, and printing in dark mode.
