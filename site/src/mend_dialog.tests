import test_tabs { BrowserTab, css, open_tab }
import ./helpers { names }
import ./page_helpers {
  Silence, choose, drawn_call, last_spoken, mark, mend, open_grid, place, press_all, record,
  reopen_from_backup, set_up, show_card, totals, warning,
}
import ./speaker { Speaker }

with test_tabs, Speaker = Silence {}

fn my_place(tab: BrowserTab) -> Text {
  tab.click("Say my place")
  last_spoken()
}

fn open_with_gap(rows: Int, columns: Int, gap: Str) -> BrowserTab {
  tab = open_tab("/")
  set_up(tab, rows, columns)
  tab.click(css("[data-place={gap}]"))
  tab.click("Begin sounding")
  tab
}

fn stays(tab: BrowserTab) -> Text { names(record(tab).sounding.log.pattern.stays()) }

// Gives the reason, and sees that the record is as it was.
fn refused(tab: BrowserTab, name: Str) -> Text {
  before = record(tab)
  mend(tab, name)
  reason = tab.texts(css("dialog .danger")).join("")
  tab.click("Cancel")
  expect record(tab) == before
  reason
}

test "a stay that's added to the cursor's row is counted, and the row before stays ended" {
  set_time_limit(120s)
  tab = open_with_gap(2, 3, "B2")
  press_all(tab, "111.")
  mend(tab, "B2")
  expect tab.is_visible("Added B2.") and place(tab) == "B3"
  expect last_spoken() == "Added B2. Row Bravo, 3 stays, from the far end."
  expect my_place(tab) == "Row Bravo, 3 stays, from the far end."

  press_all(tab, "<")
  expect place(tab) == "B3"
  press_all(tab, "131.")
  expect drawn_call(tab, "B2") == "broken" and totals(tab) == "5, 0, 1, 0, 0, 0, 2 of 2"
  expect warning(tab).is_empty()
}

test "a stay that's removed leaves the cursor's row, the totals and the directions" {
  set_time_limit(120s)
  tab = open_grid(2, 4, keys: "1131.")
  mend(tab, "B4")
  expect tab.is_visible("Removed B4.") and place(tab) == "B3"
  press_all(tab, "311.")
  expect drawn_call(tab, "A3") == "broken" and drawn_call(tab, "B3") == "broken"
  expect totals(tab) == "5, 0, 2, 0, 0, 1, 2 of 2"
  show_card(tab, "B3")
  expect tab.is_visible("Row B: stay 3 from the datum end, stay 1 from the far end.")
}

test "each refusal gives its reason and changes nothing" {
  set_time_limit(120s)
  tab = open_with_gap(2, 2, "B2")
  for name in ["C1", "A3", ""] {
    expect refused(tab, name) == "The place has to be on the grid, from A1 to B2."
  }

  expect refused(tab, "B1") == "That’s the only stay in its row, so it can’t be removed."
  show_card(tab, "A1")
  tab.click("Retest as sound")
  show_card(tab, "A2")
  tab.type("Note for the work list", "Weeping")
  expect refused(tab, "A1") == "That stay has a test, so it can’t be removed."
  expect refused(tab, "A2") == "That stay has a note, so it can’t be removed."
  show_card(tab, "A1")
  tab.click("Take back that retest")
  expect tab.texts(css("h2")) == ["A1 No result"]

  tab.click("Sounding")
  press_all(tab, "1")
  expect refused(tab, "B2")
    == "Row A is still open. End it, or take its calls back, and then change the pattern."
  expect stays(tab) == "A1 A2 B1"
}

test "each dialog says what an open row is holding up, and the row can then be finished" {
  set_time_limit(120s)
  tab = open_grid(2, 3, keys: "111.1")
  still_open = "Row B is still open. End it, or take its calls back, and then"
  tab.click("Move the cursor…")
  expect tab.texts(css("dialog p")) == ["{still_open} move."]
  tab.click("Stay here")
  tab.click("Out of reach…")
  expect tab.texts(css("dialog p")) == ["{still_open} change the marks."]
  tab.click("Cancel")
  expect refused(tab, "A1") == "{still_open} change the pattern."
  expect refused(tab, "C1") == "The place has to be on the grid, from A1 to B3."

  press_all(tab, "31.")
  expect tab.is_visible("Rows confirmed: 2 of 2.") and drawn_call(tab, "B2") == "broken"
}

test "a test, or being a row's only stay, is given as the reason before a note is" {
  set_time_limit(120s)
  tab = open_grid(2, 1, keys: "1.")
  for name in ["A1", "B1"] {
    show_card(tab, name)
    tab.type("Note for the work list", "weeps")
  }

  expect refused(tab, "A1") == "That stay has a test, so it can’t be removed."
  expect refused(tab, "B1") == "That’s the only stay in its row, so it can’t be removed."
}

test "a removed stay's marks go with it, and don't come back" {
  set_time_limit(120s)
  tab = open_grid(1, 3)
  mark(tab, "A2", "Both sides")
  tab.click("Report")
  expect tab.texts(css(".item-place")) == ["A2"] and tab.count(css(".out-of-reach")) == 1
  mend(tab, "A2")
  expect tab.count(css(".item-place")) == 0 and tab.count(css(".out-of-reach")) == 0
  expect totals(tab) == "0, 0, 0, 0, 2, 0, 0 of 1"

  mend(tab, "A2")
  expect tab.count(css("[data-stay=A2]")) == 2 and tab.count(css(".shade")) == 0
  tab.click("Sounding")
  expect my_place(tab) == "Row Alpha, 3 stays, from the datum end."
}

test "the cursor skips a row that's left with nothing in reach" {
  set_time_limit(120s)
  tab = open_grid(2, 2)
  mark(tab, "A1", "Inside")
  mend(tab, "A2")
  expect place(tab) == "B1"
  press_all(tab, "11.")
  expect tab.is_visible("Round 1 is over")
  expect warning(tab) == ["This test isn’t complete.", "Rows not tapped: A."]
}

test "the new pattern is drawn from both sides, saved, backed up and copied" {
  set_time_limit(120s)
  tab = open_with_gap(2, 3, "A1")
  mend(tab, "A1")
  mend(tab, "B3")
  match each("as it is", "reload", "backup", "copy") {
    "reload" => tab.reload()
    "backup" => reopen_from_backup(tab)
    "copy" => {
      choose(tab, "New plate with this pattern…")
      tab.click("Begin sounding")
    }
    else => {}
  }

  expect place(tab) == "A1" and stays(tab) == "A1 A2 A3 B1 B2"
  tab.click("Both sides")
  expect tab.attribute(css(".seen-inside [data-stay=A1]"), "transform") == "translate(0 0)"
  expect tab.attribute(css(".seen-outside [data-stay=A1]"), "transform") == "translate(80 0)"
  expect tab.attribute(css(".seen-outside [data-stay=B2]"), "transform") == "translate(40 40)"
  expect tab.count(css("[data-stay=B3]")) == 0
}

test "the dialog works from the keyboard, its digits aren't calls, and the keys are ready after it" {
  set_time_limit(120s)
  tab = open_grid(2, 2)
  tab.press_in("This plate", "enter")
  for key in ["down", "down", "down", "enter"] { tab.press(key) }
  press_all(tab, "b2.")
  expect last_spoken() == "Removed B2."
  press_all(tab, "31.")
  expect drawn_call(tab, "A1") == "broken" and place(tab) == "B1"
}

test "a row that another tab opens stops a change from a dialog that's already up" {
  set_time_limit(120s)
  tab = open_grid(1, 3)
  choose(tab, "Add or remove a stay…")
  tab.type("Place", "A1")
  other = open_tab("/")
  press_all(other, "3")
  tab.click("Add or remove")
  expect tab.has_text(css("dialog"), "Row A is still open.") and stays(other) == "A1 A2 A3"
}

test "the card moves to another stay when its own is removed, in this tab or another" {
  set_time_limit(120s)
  tab = open_grid(2, 2)
  show_card(tab, "B2")
  mend(if each(true, false) { tab } else { open_tab("/") }, "B2")
  expect tab.texts(css("h2")) == ["A1 No result"]
  expect tab.attribute(css(".seen-inside .picked"), "cx") == "0"
  mend(tab, "B2")
  expect tab.texts(css("h2")) == ["A1 No result"]
}

test "on a phone, the notice of a change covers none of the keys" {
  set_time_limit(120s)
  tab = open_grid(10, 18)
  tab.resize(360, 780)
  mend(tab, "B2")
  notice = tab.bounding_box(css("[data-kind=success]"))
  expect not tab.bounding_boxes(css("#deck button")).any(key => key.overlaps(notice))
}

test "a stay that's added at a row's end is listed for a call that may have been its own" {
  set_time_limit(120s)
  (rows, gap, keys, listed, directions) = each(
    (1, "A1", "3111.", "A1 or A2", "or close by"),
    (1, "A1", "1311.", "A2 or A3", "or close by"),
    (1, "A4", "1113.", "A3 or A4", "or close by, or in the next row tapped"),
    (2, "B4", "1111.3111.", "B3 or B4", "or close by"),
  )
  tab = open_with_gap(rows, 4, gap)
  press_all(tab, keys)
  mend(tab, gap)
  tab.click("Report")
  expect tab.texts(css(".item-place")) == [listed] and tab.texts(css("td small")) == [directions]
  expect tab.texts(css(".item-call")) == ["Broken"]
  expect totals(tab) == "{4 * (rows - 1)}, 0, 0, 1, 4, 0, {rows - 1} of {rows}"
  expect tab.is_visible("Row {gap[..1]} is unconfirmed, with 4 calls for 3 stays.")
}
