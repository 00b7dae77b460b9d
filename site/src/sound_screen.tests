import test_tabs { css, open_tab }
import ./page_helpers { drawn_call, marks, open_example, open_grid, place, press_all, totals }

with test_tabs

test "calls become results only when their row is ended, and the cursor snakes on" {
  tab = open_example()
  expect place(tab) == "E7" and tab.is_visible("Next is stay 12 of 18 in this row.")
  expect tab.is_visible("Row E, from the front")

  press_all(tab, "1131112")
  expect place(tab) == "Row end" and totals(tab) == "137, 7, 3, 3, 15, 2, 9 of 10"
  expect tab.count(css(".pending")) == 2 and tab.count(css("[data-pending=E5]")) == 1

  press_all(tab, ".")
  expect place(tab) == "F1" and tab.is_visible("Row F, from the back")
  expect drawn_call(tab, "E5") == "broken" and drawn_call(tab, "E1") == "doubtful"
  expect totals(tab) == "135, 8, 4, 1, 15, 2, 9 of 10"
}

test "a sound call never covers a worse one, even while its row is open" {
  tab = open_example()
  press_all(tab, "1111111.1111")
  expect tab.count(css(".pending")) == 0
  press_all(tab, "1".repeat(14) + ".")
  expect drawn_call(tab, "F3") == "doubtful" and tab.count(css("[data-stay=F3] .disputed")) == 1
}

test "an open row's calls are drawn on their stays if they're worse, and go at a miscount" {
  tab = open_grid(1, 3, keys: "321.")
  tab.click("Sound it from outside")
  press_all(tab, "232")
  expect tab.count(css("[data-pending=A3] .glyph-doubtful")) == 1
  expect tab.count(css("[data-pending=A2] .glyph-broken")) == 1
  expect tab.count(css(".pending")) == 2
  expect tab.attribute(css("[data-pending=A3]"), "transform") == "translate(0 0)"

  tab.click("Inside view")
  expect tab.attribute(css("[data-pending=A3]"), "transform") == "translate(80 0)"
  press_all(tab, "1.")
  expect tab.count(css(".pending")) == 0 and drawn_call(tab, "A3") == "sound"
}

test "a row that ran over is offered again, from the end where it was begun" {
  tab = open_grid(2, 2, keys: "11.111.")
  tab.click("Tap row B again")
  expect place(tab) == "B2"
  press_all(tab, "111.")
  tab.click("Leave it and go on")
  expect tab.is_visible("Rows confirmed: 1 of 2.") and tab.is_visible("Tap row B again")
}

test "turning the plate mid-row leaves the cursor on its stay" {
  tab = open_example()
  expect tab.count(css(".cursor[style*='440px 160px'] path:not(.leftward)")) == 1
  expect tab.count(css(".tape:not(.leftward) [data-heard=sound]")) == 11
  tab.click("Inside view")
  expect tab.count(css(".tape.leftward [data-heard=sound]")) == 11
  expect tab.count(css(".cursor[style*='240px 160px'] .leftward")) == 1
  press_all(tab, "3111111.")
  expect drawn_call(tab, "E7") == "broken"
}

test "a short row turns the keys off, and is confirmed by tapping it again" {
  tab = open_example()
  press_all(tab, "111111.111.")
  expect tab.is_visible("Row E is unconfirmed")
    and tab.has_text(css(".miscount"), "17 calls for 18 stays")
  expect totals(tab) == "137, 7, 3, 1, 15, 2, 8 of 10"

  tab.click("Tap row E again")
  expect place(tab) == "E18" and tab.count(css("rect.unconfirmed")) == 2
  press_all(tab, "1".repeat(18) + ".")
  expect place(tab) == "F1" and tab.count(css("rect.unconfirmed")) == 1
}

test "extra calls don't spill into the next row" {
  tab = open_example()
  press_all(tab, "111111113")
  expect place(tab) == "2 over" and tab.count(css(".tape .extra")) == 2
  press_all(tab, ".")
  tab.click("Leave it and go on")
  expect place(tab) == "F1" and totals(tab) == "137, 7, 3, 2, 15, 2, 8 of 10"
}

test "a wrong key and an early row end can both be taken back" {
  tab = open_example()
  press_all(tab, "3<11.")
  tab.click("I ended it by mistake")
  expect place(tab) == "E5"
  press_all(tab, "11111.")
  expect totals(tab) == "137, 7, 3, 1, 15, 2, 9 of 10"
}

test "Enter after a click ends the row, and doesn't press that button again" {
  tab = open_example()
  for _ in 0..7 { tab.click("Sound") }
  tab.press("enter")
  expect place(tab) == "F1"
}

test "Enter on a button that has the focus presses it, and leaves the row open" {
  tab = open_example()
  tab.press_in("Inside view", "enter")
  expect place(tab) == "E7" and tab.count(css(".seen-inside")) == 1
}

test "Enter ends the row after a look at another screen" {
  tab = open_example()
  press_all(tab, "1111111")
  tab.click("Report")
  tab.click("Sounding")
  tab.press("enter")
  expect place(tab) == "F1"
}

test "a key that's held down counts once" {
  tab = open_example()
  tab.key_down("1")
  tab.key_repeat("1")
  tab.key_up("1")
  expect place(tab) == "E6"
}

test "the place outlasts a reload, and two tabs add to the same row" {
  set_time_limit(120s)
  tab = open_example()
  press_all(tab, "131")
  other = open_tab("/")
  press_all(other, "11")
  press_all(tab, "11")
  tab.reload()
  press_all(tab, ".")
  expect place(other) == "F1" and drawn_call(other, "E6") == "broken"
}

test "the end of a round offers the unconfirmed rows, and then the other side" {
  set_time_limit(120s)
  tab = open_example()
  press_all(tab, ".")
  tab.click("Leave it and go on")
  for stays in [18, 18, 15, 12, 9] { press_all(tab, "1".repeat(stays) + ".") }
  expect tab.texts(css("#deck button:not(.key):enabled"))
    == ["Tap row E again", "Sound it from inside", "See the report", "Reopen row J"]
  tab.click("Tap row E again")
  expect place(tab) == "E18"
  press_all(tab, "1".repeat(18) + ".")
  expect tab.is_visible("Rows confirmed: 10 of 10.")
  tab.click("Sound it from inside")
  expect place(tab) == "A1" and tab.is_visible("Round 3, with the hammer inside")
  expect tab.count(css(".seen-inside")) == 1
}

test "after a miscount, a finger that goes on tapping Sound chooses nothing" {
  tab = open_example()
  tab.resize(360, 780)
  (deck, key) = (tab.bounding_box(css("#deck")), tab.bounding_box("Sound"))
  tab.click("End row")
  tab.finger_down(css("#deck"), key.x - deck.x + key.width / 2.0, key.y - deck.y + key.height / 3.0)
  tab.finger_up()
  expect tab.texts(css("#deck h2")) == ["Row E is unconfirmed"]
}

// The assistant watches the hammer, and finds the keys by feel.
test "when the cursor stops, all that's offered is in sight, and none of it is where a key was" {
  set_time_limit(120s)
  tab = open_grid(4, 2)
  (width, height) = each((320, 780), (360, 780), (820, 1180), (1280, 800))
  tab.resize(width, height)

  // The assistant scrolls just far enough to see the keys.
  deck = tab.bounding_box(css("#deck"))
  tab.scroll_by(css("html"), 0.0, max(deck.y + deck.height - F64(height), 0.0))
  keys =
    ["Sound", "Doubtful", "Broken", "Can't reach", "End row"].map(label => tab.bounding_box(label))
  others = css("button:not(.key, [aria-label='End row'])")

  // Each row is miscounted, and then the round is over with all four to tap again.
  for row in 0..=4 {
    if row < 4 { press_all(tab, "1.") }
    expect tab.bounding_boxes(others).all(box => not keys.any(key => key.overlaps(box)))
    expect tab.bounding_boxes(css("#deck button")).all(box => box.y + box.height <= F64(height))
    if row < 4 { tab.click("Leave it and go on") }
  }

  expect tab.is_visible("Round 1 is over")
}

test "key 0 marks a stay only while its row stands confirmed" {
  set_time_limit(120s)
  tab = open_grid(2, 3, keys: "101.")
  expect totals(tab) == "2, 0, 0, 0, 4, 0, 1 of 2" and drawn_call(tab, "A2") == "none"
  expect marks(tab) == ["A2", ""] and place(tab) == "B3"

  press_all(tab, "<")
  expect tab.is_visible("Row A, from the datum end") and place(tab) == "Row end"
  expect marks(tab) == ["", ""] and tab.count(css(".tape [data-heard=nothing]")) == 1
  press_all(tab, "<<21.")
  expect drawn_call(tab, "A2") == "doubtful"

  press_all(tab, "10.")
  expect tab.is_visible("Row B is unconfirmed")
    and tab.has_text(css(".miscount"), "2 calls for 3 stays")
  expect marks(tab) == ["", ""] and totals(tab) == "2, 1, 0, 0, 3, 0, 1 of 2"
}

test "a second round lights the stays that it has tapped, on this screen alone" {
  set_time_limit(120s)
  tab = open_grid(2, 3, keys: "111.111.")
  expect tab.count(css(".tapped")) == 6 and tab.is_visible("Tapped this round")
  tab.click("Sound it from outside")
  expect tab.count(css(".tapped")) == 0

  press_all(tab, "111.11<")
  expect tab.count(css(".tapped")) == 4
  expect tab.attribute(css("[data-tapped=B1]"), "transform") == "translate(80 40)"
  tab.click("Inside view")
  expect tab.attribute(css("[data-tapped=B1]"), "transform") == "translate(0 40)"
  tab.click("Report")
  expect tab.count(css(".glyph-tapped")) == 0
}
