import test_tabs
import ./page_helpers { drawn_call, open_example, place, press_all }

with test_tabs

test "the cursor goes to the chosen end of the chosen row" {
  tab = open_example()
  press_all(tab, "1111111.")
  tab.click("Move the cursor…")
  tab.type("Row", "H: unconfirmed")
  tab.type("Starting from the", "front")
  tab.click("Go to that row")
  expect place(tab) == "H18"
  press_all(tab, "1".repeat(14) + "3.")
  expect drawn_call(tab, "H4") == "broken" and place(tab) == "I7"
}

test "a new round keeps the earlier results" {
  tab = open_example()
  press_all(tab, "3111111.")
  tab.click("Move the cursor…")
  (side, top_left) = each(("outside", "A18"), ("inside", "A1"))
  tab.click("New round from {side}")
  expect place(tab) == top_left and drawn_call(tab, "E7") == "broken"
}

test "an open row can't be left, and keys in the dialog aren't calls" {
  tab = open_example()
  tab.click("Move the cursor…")
  expect not tab.is_visible("Go to that row")
  press_all(tab, "11")
  tab.click("Stay here")
  expect place(tab) == "E7"
}
