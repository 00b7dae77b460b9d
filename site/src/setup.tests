import test_tabs { BrowserTab, css, open_tab }
import ./page_helpers { open_example, place, press_all, set_up, totals }

with test_tabs

fn toggle(tab: BrowserTab, name: Str) {
  tab.type("Or type a place", name)
  tab.click("Add or remove")
}

test "stays that are removed by hand stay removed at another size, and the cursor skips them" {
  tab = open_tab("/")
  set_up(tab, 2, 3)
  tab.click(css("[data-place=A2]"))
  toggle(tab, " b1")
  tab.type("Columns", "4")
  tab.press("enter")
  tab.type("Tapped first from", "Outside")
  expect tab.is_visible("6 stays, seen from outside.")

  tab.type("Locomotive", " 1234 ")
  tab.click("Begin sounding")
  expect tab.texts(css("h1")) == ["1234 · Other plate"] and place(tab) == "A4"
  press_all(tab, "11")
  expect place(tab) == "A1"
  press_all(tab, "2.311.")
  expect totals(tab) == "4, 1, 1, 0, 1, 2 of 2"

  tab.click("All plates")
  expect tab.texts(css(".progress")) == ["2 of 2 rows confirmed, 2 to judge"]
}

test "an empty row, a size that's too large and an unknown place are all refused" {
  tab = open_tab("/")
  set_up(tab, 2, 1)
  toggle(tab, "C1")
  expect tab.is_visible("That isn’t on this plate. Type a letter and a number.")
  toggle(tab, "B1")
  expect tab.is_disabled("Begin sounding") and tab.has_text(css(".alert"), "Row B has no stays")
  toggle(tab, "B1")
  tab.type("Rows", "27")
  tab.click("Begin sounding")
  expect tab.texts(css("h1")) == ["Set up a plate"]
  tab.click("Cancel")
  expect tab.count(css(".progress")) == 0
}

test "opening another plate in another tab doesn't redirect this one's calls" {
  tab = open_example()
  other = open_tab("/")
  other.click("All plates")
  set_up(other, 2, 3)
  other.click("Begin sounding")
  tab.reload()
  press_all(tab, "1")
  expect place(tab) == "E6" and place(other) == "A1"

  other.click("All plates")
  other.click(css("strong", text: "Example 0-6-0 · Left side"))
  expect place(other) == "E6"
}

test "the pattern is edited as it looks from the first side, with its stagger" {
  tab = open_tab("/")
  set_up(tab, 2, 3)
  tab.click("Staggered rows")
  expect tab.attribute(css("[data-place=B1]"), "transform") == "translate(20 40)"
  tab.type("Tapped first from", "Outside")
  expect tab.attribute(css("[data-place=B1]"), "transform") == "translate(80 40)"
  tab.click("Begin sounding")
  expect tab.attribute(css("[data-stay=B1]"), "transform") == "translate(80 40)"
}

test "a pattern that's half made outlasts a reload" {
  tab = open_tab("/")
  set_up(tab, 2, 3)
  toggle(tab, "A2")
  tab.reload()
  expect tab.texts(css("figcaption strong")) == ["5 stays, seen from inside."]
}

test "a wrong kind of plate that's put back costs none of the pattern" {
  tab = open_tab("/")
  set_up(tab, 2, 3)
  toggle(tab, "A2")
  tab.type("Kind of plate", "Door plate")
  tab.press("escape")
  tab.type("Kind of plate", "Other plate")
  expect tab.texts(css("figcaption strong")) == ["5 stays, seen from inside."]
}
