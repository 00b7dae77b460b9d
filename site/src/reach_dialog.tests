import test_tabs { css, open_tab }
import ./page_helpers { drawn_call, mark, marks, open_grid, place, press_all }

with test_tabs

test "a block is marked or cleared from the chosen sides, and the keys are ready afterward" {
  tab = open_grid(3, 3)
  mark(tab, "b3 a2", "Both sides")
  mark(tab, "B2", "Outside", button: "Clear")
  expect marks(tab) == ["A2 A3 B2 B3", "A2 A3 B3"]
  expect tab.is_visible(
    "Next is stay 1 of 1 in this row. Press one key for each of the inspector’s calls."
  )
  press_all(tab, "3.")
  expect drawn_call(tab, "A1") == "broken" and place(tab) == "B1"
}

test "the side starts as the round's, digits in a corner aren't calls, and Enter marks" {
  tab = open_grid(1, 12, keys: "1".repeat(12) + ".")
  tab.click("Sound it from outside")
  tab.click("Out of reach…")
  tab.type("Opposite corner", "A")
  press_all(tab, "12.")
  expect place(tab) == "A11" and marks(tab) == ["", "A12"]
}

test "a corner may be at a gap, where there's nothing to mark" {
  tab = open_tab("/")
  tab.click("Set up a plate")
  tab.click("Begin sounding")
  mark(tab, "J1 I8", "Inside")
  expect marks(tab) == ["I7 I8", ""]
}

test "a corner that's outside the grid, or missing, is refused" {
  tab = open_grid(3, 3)
  mark(tab, each("A1 D3", "A4 A1", "A0", "A1 3", ""), "Inside")
  expect tab.is_visible("A corner has to be on the grid, from A1 to C3.")
  tab.click("Cancel")
  expect marks(tab) == ["", ""]
}

test "a row that another tab opens can't have its marks changed from a dialog that's already up" {
  set_time_limit(120s)
  tab = open_grid(1, 3)
  tab.click("Out of reach…")
  tab.type("Corner", "A1")
  expect tab.is_visible("Mark")
  press_all(open_tab("/"), "3")
  expect not tab.is_visible("Mark") and not tab.is_visible("Clear")
  expect tab.is_visible(
    "Row A is still open. End it, or take its calls back, and then change the marks."
  )
}

test "a row with nothing in reach isn't offered after a miscount, at a round's end or for a move" {
  set_time_limit(120s)
  tab = open_grid(3, 2, keys: "11.1.")
  tab.click("Leave it and go on")
  press_all(tab, "1.")
  expect tab.is_visible("Tap row C again")
  mark(tab, "C1 C2", "Inside")
  expect tab.texts(css(".choices button")) == ["Leave it and go on"]
  tab.click("Leave it and go on")
  expect tab.texts(css(".choices.rows button")) == ["Tap row B again"]

  tab.click("Move the cursor…")
  expect tab.texts(css("label:first-child option")) == ["A: confirmed", "B: unconfirmed"]
  tab.click("Go to that row")
  expect place(tab) == "A1"

  mark(tab, "A1 B2", "Inside")
  expect tab.is_visible("Round 1 is over") and tab.is_disabled("Take back")
  tab.click("Move the cursor…")
  expect tab.is_visible("No row is in reach from inside.") and not tab.is_visible("Go to that row")
  tab.click("New round from outside")
  expect place(tab) == "A2"
}
