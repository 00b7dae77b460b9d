// What the sheet says. Its print is measured in report_print.tests.
import test_tabs { BrowserTab, css, open_tab, role }
import ./page_helpers {
  drawn_call, mark, marks, open_example, open_grid, place, press_all, set_up, show_card, totals,
  warning,
}

with test_tabs

fn column(tab: BrowserTab, name: Str) -> Text { tab.texts(css(".item-{name}")).join(", ") }

test "the example's report, worked out by hand" {
  tab = open_example()
  tab.click("Report")
  expect totals(tab) == "137, 7, 3, 1, 15, 2, 9 of 10"
  expect tab.texts(css(".not-placed")) == ["Not placed: 1 doubtful call. See the work list."]
  expect tab.texts(css(".unfinished span")) == [
    "Row E is still open, with 11 calls for 18 stays.",
    "Row H is unconfirmed, with 14 calls for 15 stays.",
    "Not confirmed from inside: H.",
    "Not confirmed from outside: E, F, G, H, I, J.",
  ]
  expect tab.texts(css(".rounds"))
    == ["Round 1, from inside, confirmed 9 rows. Round 2, from outside, confirmed 4 rows."]
  expect column(tab, "place") == "B15, C15, C16, B16, C14, F3, F4, G3, B6, J17, H12 or H13"
  expect column(tab, "call") == "Broken, Broken, Broken" + ", Doubtful".repeat(8)
  expect column(tab, "cluster") == "1, 1, 1, 1, 1, 2, 2, 2, –, –, –"
  expect tab.texts(css("td small"))[8..10] == ["stay 6 from the back", "stay 2 from the front"]
  expect tab.texts(css(".evidence div"))[4..6]
    == ["Round 1, inside: doubtful", "Round 2, outside: broken"]
  expect tab.attribute(css(".seen-inside [data-stay=J17]"), "transform") == "translate(640 360)"
  expect tab.attribute(css(".seen-outside [data-stay=J17]"), "transform") == "translate(40 360)"
}

test "a broken call is listed while its row is open, and after the row is tapped again as sound" {
  tab = open_example()
  press_all(tab, "3")
  tab.click("Report")
  expect column(tab, "place").ends_with(", E7") and column(tab, "call").ends_with("Broken")

  tab.click("Sounding")
  press_all(tab, "1111.")
  tab.click("Tap row E again")
  press_all(tab, "1".repeat(18) + ".")
  tab.click("Report")
  expect column(tab, "place").ends_with(", E5 to E7") and column(tab, "call").ends_with("Broken")
  expect tab.is_visible("Round 2: call 12 of an unconfirmed count")
}

test "a plate is incomplete until its last row, and a sound stay is listed only for its note" {
  tab = open_grid(3, 2, keys: "11.")
  tab.click("Report")
  expect tab.texts(css(".unfinished span")) == ["Rows not tapped: B, C."]
  expect tab.is_visible("Nothing has been called doubtful or broken.")

  tab.click("Sounding")
  press_all(tab, "11.11.")
  tab.click("See the report")
  expect tab.is_visible("Round 1, from inside, confirmed 3 rows.")
  tab.click("Both sides")
  tab.type("Note for the work list", "Wasted head")
  tab.click("Report")
  expect tab.count(css(".unfinished")) == 0
  expect column(tab, "place") == "A1" and tab.texts(css(".evidence em")) == ["Wasted head"]
}

test "the sheet has a lone broken stay with all its tests, and owns up to a row that ran over" {
  tab = open_tab("/")
  set_up(tab, 2, 3)
  tab.type("Inspector", "J. Smith")
  tab.click("Begin sounding")
  press_all(tab, "111.1111.")
  tab.click("Both sides")
  tab.type("Note for the work list", "Weeping")
  tab.click("Retest as doubtful")
  tab.click("Retest as broken")
  tab.type("Retest from", "Outside")
  tab.click("Retest as sound")
  tab.click("Report")
  tab.set_printing(true)
  expect column(tab, "place") == "A1" and column(tab, "call") == "Broken"
  expect tab.texts(css(".evidence div")) == [
    "Round 1, inside: sound",
    "Retest, inside: doubtful",
    "Retest, inside: broken",
    "Retest, outside: sound",
  ]
  expect tab.texts(css(".evidence em")) == ["Weeping"]
  expect tab.texts(css(".signature strong")) == ["J. Smith"]
  expect tab.is_visible("This test isn’t complete.")
  expect tab.is_visible("Row B is unconfirmed, with 4 calls for 3 stays.")
  for side in ["inside", "outside"] {
    expect tab.texts(css("figure:has(.seen-{side}) h3")) == ["Seen from {side}"]
    expect tab.count(css(".seen-{side} [data-stay=A1] .glyph-broken")) == 1
    expect tab.count(css(".seen-{side} [data-stay=A1] .disputed")) == 1
    expect tab.attribute(css(".seen-{side} rect.unconfirmed"), "y") == "23"
  }
}

test "a stay that has a note but no test isn't printed as sound" {
  tab = open_grid(1, 1)
  tab.click("Both sides")
  tab.type("Note for the work list", "Behind the arch")
  tab.click("Report")
  expect column(tab, "place") == "A1" and column(tab, "call") == "No result"
}

test "a long work list is printed whole, without the page's controls" {
  set_time_limit(120s)
  tab = open_grid(2, 60, keys: ("2".repeat(60) + ".").repeat(2))
  tab.click("Report")
  expect tab.is_visible("Print") and tab.is_visible(role(:tab, "Report"))
  tab.set_printing(true)
  expect tab.count(css(".item-place")) == 120
  expect not tab.is_visible("Print") and not tab.is_visible(role(:tab, "Report"))
}

test "the top of the sheet shows a miscounted row's bad calls, after it's tapped again as sound" {
  (first_pass, count, notice) = each(
    ("1311.", 1, "Not placed: 1 broken call. See the work list."),
    ("2321.", 3, "Not placed: 1 broken call and 2 doubtful calls. See the work list."),
  )
  tab = open_grid(1, 5, keys: first_pass)
  tab.click("Tap row A again")
  press_all(tab, "11111.")
  expect totals(tab) == "5, 0, 0, {count}, 0, 0, 1 of 1"

  tab.click("Report")
  expect tab.texts(css(".tally dt"))
    == ["Sound", "Doubtful", "Broken", "Not placed", "No result", "Clusters", "Rows confirmed"]
  expect totals(tab) == "5, 0, 0, {count}, 0, 0, 1 of 1"
  expect tab.is_visible(notice) and not tab.is_visible("This test isn’t complete.")
}

// This knows only which totals are harmless, and not how the others are worked out.
test "however a bad call is made, the totals count each line that it puts on the work list" {
  set_time_limit(120s)
  keys = each("131.", "13.", "1213.", "23", "1112", "321.33.", "222.1", "111.111.")
  tab = open_grid(2, 3, keys: keys)
  tab.click("Report")
  (labels, figures) = (tab.texts(css(".tally dt")), tab.texts(css(".tally dd")))
  var counted = 0
  for at, label in labels {
    if label is not "Sound" | "No result" | "Clusters" | "Rows confirmed" {
      counted += figures[at].to_int() else panic("a total is a number")
    }
  }

  expect counted == tab.texts(css(".item-call")).count(call => call is "Doubtful" | "Broken")
  expect (tab.count(css(".not-placed")) == 0) == (figures[3] == "0")
}

test "a second side that's half done isn't complete" {
  set_time_limit(120s)
  tab = open_grid(3, 3, keys: "111.111.111.")
  tab.click("Sound it from outside")
  expect warning(tab).is_empty()
  press_all(tab, "111.")
  expect warning(tab) == ["This test isn’t complete.", "Not confirmed from outside: B, C."]
  expect totals(tab).ends_with("3 of 3")
  press_all(tab, "111.111.")
  expect warning(tab).is_empty()
}

test "a row that's confirmed from one side doesn't make up for the other" {
  tab = open_grid(2, 3, keys: "11.")
  tab.click("Leave it and go on")
  press_all(tab, "111.")
  tab.click("Sound it from outside")
  press_all(tab, "111.")
  expect totals(tab).ends_with("2 of 2")
  expect warning(tab) == [
    "This test isn’t complete.",
    "Not confirmed from inside: A.",
    "Not confirmed from outside: B.",
  ]
}

const incomplete = "This test isn’t complete."

test "each round's summary goes by its own latest passes, and the totals by the plate's" {
  set_time_limit(120s)
  tab = open_grid(2, 2, keys: "1.")
  tab.click("Tap row A again")
  press_all(tab, "11.11.")
  tab.click("Sound it from outside")
  press_all(tab, "111.")
  tab.click("Report")
  expect tab.texts(css(".rounds"))
    == ["Round 1, from inside, confirmed 2 rows. Round 2, from outside, confirmed 0 rows."]
  expect totals(tab) == "4, 0, 0, 0, 0, 0, 1 of 2"
  expect warning(tab) == [
    incomplete,
    "Row A is unconfirmed, with 3 calls for 2 stays.",
    "Not confirmed from outside: A, B.",
  ]
}

test "a stagger parts two suspects that would be neighbors in a square pattern" {
  set_time_limit(120s)
  (is_staggered, clusters, count) = each((true, "–, –", 0), (false, "1, 1", 1))
  tab = open_tab("/")
  set_up(tab, 2, 3)
  if is_staggered { tab.click("Staggered rows") }
  tab.click("Begin sounding")
  press_all(tab, "311.121.")
  tab.click("Report")
  expect column(tab, "place") == "A1, B2" and column(tab, "call") == "Broken, Doubtful"
  expect column(tab, "cluster") == clusters and totals(tab) == "4, 1, 1, 0, 0, {count}, 2 of 2"
}

test "the work list has the worst first, and its heading sorts the stays by their numbers" {
  set_time_limit(120s)
  tab = open_grid(1, 12, keys: "121111111313.")
  tab.click("Report")
  expect column(tab, "place") == "A10, A12, A2"
  tab.click("Stay")
  expect column(tab, "place") == "A2, A10, A12"
  tab.click("Stay")
  expect column(tab, "place") == "A12, A10, A2"
}

test "a stay that was skipped is still to tap, with or without its mark, until it's retested" {
  set_time_limit(120s)
  tab = open_grid(1, 5)
  mark(tab, "A2", "Inside")
  press_all(tab, "1")
  expect place(tab) == "A3"
  press_all(tab, "311.")
  for is_cleared in [false, true] {
    if is_cleared { mark(tab, "A2", "Inside", button: "Clear") }
    tab.click("Report")
    expect column(tab, "place") == "A3" and column(tab, "call") == "Broken"
    expect tab.texts(css("td small")) == ["stay 3 from the datum end"]
    expect totals(tab) == "3, 0, 1, 0, 1, 0, 1 of 1"
    expect warning(tab) == [incomplete, "Still to tap: A2."]
  }

  show_card(tab, "A2")
  tab.type("Retest from", "Outside")
  tab.click("Retest as sound")
  expect warning(tab).is_empty()
}

test "a side doesn't lack a row while it's wholly out of reach from there" {
  set_time_limit(120s)
  tab = open_grid(3, 3, keys: "111.111.111.")
  mark(tab, "B3 B1", "Outside")
  mark(tab, "A3", "Outside")
  tab.click("Sound it from outside")
  expect place(tab) == "A2"
  press_all(tab, "21.")
  expect drawn_call(tab, "A2") == "doubtful" and place(tab) == "C1"
  press_all(tab, "111.")
  expect tab.is_visible("Round 2 is over") and warning(tab).is_empty()
  mark(tab, "B1", "Outside", button: "Clear")
  expect warning(tab) == [incomplete, "Not confirmed from outside: B."]
}

test "a mark doesn't make an earlier short count right" {
  set_time_limit(120s)
  tab = open_grid(1, 5, keys: "1311.")
  mark(tab, "A5", "Inside")
  press_all(tab, "<")
  expect tab.has_text(css(".miscount"), "4 calls for 5 stays")
  tab.click("Report")
  expect totals(tab) == "0, 0, 0, 1, 5, 0, 0 of 1" and column(tab, "place") == "A2 or A3"
  expect warning(tab) == [incomplete, "Row A is unconfirmed, with 4 calls for 5 stays."]

  tab.click("Tap row A again")
  press_all(tab, "1311.")
  expect drawn_call(tab, "A2") == "broken" and totals(tab) == "3, 0, 1, 1, 1, 0, 1 of 1"
  expect warning(tab) == [incomplete, "Still to tap: A5."]
}

test "an extra call that's broken may be for the stay that was skipped" {
  set_time_limit(120s)
  tab = open_grid(1, 5)
  mark(tab, "A3", "Inside")
  press_all(tab, "11311.")
  expect warning(tab) == [incomplete, "Row A is unconfirmed, with 5 calls for 4 stays."]
  tab.click("Report")
  expect column(tab, "place") == "A2 to A4" and column(tab, "call") == "Broken"
  show_card(tab, "A3")
  expect tab.is_visible("A broken call that isn’t placed may belong to this stay.")
}

test "a row's first call may be for a stay that was skipped at its start, unless the row is short" {
  set_time_limit(120s)
  (keys, listed, left, width) = each(
    ("3111111111", "A1 to A6", "-16", "232"),
    ("3111111111.", "A1 to A6", "-16", "232"),
    ("3111.", "A6 or A7", "184", "72"),
  )
  tab = open_grid(1, 10)
  mark(tab, "A1 A5", "Inside")
  press_all(tab, keys)
  tab.click("Report")
  expect column(tab, "place") == listed and column(tab, "call") == "Broken"
  ring = css(".seen-inside rect.stray")
  expect tab.attribute(ring, "x") == left and tab.attribute(ring, "width") == width
  show_card(tab, "A1")
  expect tab.is_visible("A broken call that isn’t placed may belong to this stay.")
    == listed.starts_with("A1")
}

test "stays that are out of reach from both sides are listed, and leave the test complete" {
  set_time_limit(120s)
  tab = open_grid(2, 3)
  mark(tab, "A1", "Both sides")
  mark(tab, "B1 B3", "Both sides")
  press_all(tab, "11.")
  expect tab.is_visible("Round 1 is over") and tab.is_visible("Rows confirmed: 1 of 2.")
  expect totals(tab) == "2, 0, 0, 0, 4, 0, 1 of 2" and warning(tab).is_empty()
  tab.click("Report")
  expect tab.texts(css(".out-of-reach strong"))
    == ["Out of reach: 4 stays have no result. See the work list."]
  expect column(tab, "place") == "A1, B1, B2, B3"
  expect tab.texts(css(".evidence div")) == List.filled(4, "Out of reach from both sides")

  show_card(tab, "B2")
  tab.click("Retest as broken")
  tab.click("Report")
  expect tab.is_visible("Out of reach: 3 stays have no result. See the work list.")
  expect column(tab, "place") == "B2, A1, B1, B3"
}

test "marked stays keep their results and cluster, and a row hidden from one side isn't tapped" {
  set_time_limit(120s)
  tab = open_grid(3, 3, keys: "331.")
  mark(tab, "A1 D3", "Inside")
  tab.click("Cancel")
  expect marks(tab) == ["", ""]
  mark(tab, "A1 B3", "Inside")
  expect totals(tab) == "1, 0, 2, 0, 6, 1, 1 of 3" and place(tab) == "C3"
  expect drawn_call(tab, "A1") == "broken" and drawn_call(tab, "A2") == "broken"

  press_all(tab, "1")
  tab.click("Out of reach…")
  expect not tab.is_visible("Mark") and tab.has_text(css("dialog"), "Row C is still open.")
  tab.click("Cancel")
  press_all(tab, "11.")
  expect tab.is_visible("Round 1 is over") and warning(tab) == [incomplete, "Rows not tapped: B."]
}
