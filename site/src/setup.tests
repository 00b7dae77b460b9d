import test_tabs { BrowserTab, css, open_tab }
import ./page_helpers { open_example, place, press_all, set_up, totals }

with test_tabs

fn toggle(tab: BrowserTab, name: Str) {
  tab.type("Or type a place", name)
  tab.click("Add or remove")
}

test "stays that are removed by hand stay removed at another size, and the cursor skips them" {
  tab = open_tab("/")
  set_up(tab, 2, 3)
  tab.click(css("[data-place=A2]"))
  toggle(tab, " b1")
  tab.type("Columns", "4")
  tab.press("enter")
  tab.type("Tapped first from", "Outside")
  expect tab.is_visible("6 stays, seen from outside.")

  tab.type("Locomotive", " 1234 ")
  tab.click("Begin sounding")
  expect tab.texts(css("h1")) == ["1234 · Other plate"] and place(tab) == "A4"
  press_all(tab, "11")
  expect place(tab) == "A1"
  press_all(tab, "2.311.")
  expect totals(tab) == "4, 1, 1, 0, 0, 1, 2 of 2"

  tab.click("All plates")
  expect tab.texts(css(".progress")) == ["2 of 2 rows confirmed, 2 to judge"]
}

test "an empty row, a size that's too large and an unknown place are all refused" {
  tab = open_tab("/")
  set_up(tab, 2, 1)
  toggle(tab, "C1")
  expect tab.is_visible("That isn’t on this plate. Type a letter and a number.")
  toggle(tab, "B1")
  expect tab.is_disabled("Begin sounding") and tab.has_text(css(".alert"), "Row B has no stays")
  toggle(tab, "B1")
  tab.type("Rows", "27")
  tab.click("Begin sounding")
  expect tab.texts(css("h1")) == ["Set up a plate"]
  tab.click("Cancel")
  expect tab.count(css(".progress")) == 0
}

test "opening another plate in another tab doesn't redirect this one's calls" {
  tab = open_example()
  other = open_tab("/")
  other.click("All plates")
  set_up(other, 2, 3)
  other.click("Begin sounding")
  tab.reload()
  press_all(tab, "1")
  expect place(tab) == "E6" and place(other) == "A1"

  other.click("All plates")
  other.click(css("strong", text: "Example 0-6-0 · Left side"))
  expect place(other) == "E6"
}

test "the pattern is edited as it looks from the first side, with its stagger" {
  tab = open_tab("/")
  set_up(tab, 2, 3)
  tab.click("Staggered rows")
  expect tab.attribute(css("[data-place=B1]"), "transform") == "translate(20 40)"
  tab.type("Tapped first from", "Outside")
  expect tab.attribute(css("[data-place=B1]"), "transform") == "translate(80 40)"
  tab.click("Begin sounding")
  expect tab.attribute(css("[data-stay=B1]"), "transform") == "translate(80 40)"
}

test "a pattern that's half made outlasts a reload" {
  tab = open_tab("/")
  set_up(tab, 2, 3)
  toggle(tab, "A2")
  tab.reload()
  expect tab.texts(css("figcaption strong")) == ["5 stays, seen from inside."]
}

test "a wrong kind of plate that's put back costs none of the pattern" {
  tab = open_tab("/")
  set_up(tab, 2, 3)
  toggle(tab, "A2")
  tab.type("Kind of plate", "Door plate")
  tab.press("escape")
  tab.type("Kind of plate", "Other plate")
  expect tab.texts(css("figcaption strong")) == ["5 stays, seen from inside."]
}

// All that the form holds, as the person sees it.
fn form(tab: BrowserTab) -> Text {
  gaps = ["A2", "J1"].map(name => tab.count(css(".gap[data-place={name}]")))
  "{tab.screen()} {gaps[0]} {gaps[1]} {tab.is_checked("Staggered rows")}"
}

test "whatever is changed on the form is kept, unless the person agrees to lose it" {
  set_time_limit(120s)
  tab = open_tab("/")
  tab.click("Set up a plate")
  tab.type("Inspector", "J. Smith")
  tab.type("Tapped first from", "Outside")
  match each("removed", "added", "Rows", "Columns", "Staggered rows") {
    "removed" => toggle(tab, "A2")
    "added" => toggle(tab, "J1")
    "Staggered rows" => tab.click("Staggered rows")
    size => tab.type(size, "12")
  }

  made = form(tab)
  tab.reload()
  expect form(tab) == made
  tab.type("Kind of plate", "Throat plate")
  tab.press("escape")
  expect form(tab) == made

  tab.type("Kind of plate", "Throat plate")
  tab.click("Start again")
  expect tab.texts(css("figcaption strong")) == ["52 stays, seen from outside."]
  expect tab.value("Inspector") == "J. Smith"
}

test "a form that's finished or canceled stays shut, and another tab never gets it" {
  set_time_limit(120s)
  tab = open_tab("/")
  set_up(tab, 2, 3)
  expect open_tab("/").count(css(".setup")) == 0 and tab.count(css(".setup")) == 1
  tab.click(each("Begin sounding", "Cancel"))
  tab.reload()
  expect tab.count(css(".setup")) == 0
}

test "a plate can be set up and sounded in a browser that saves nothing" {
  tab = open_tab("/")
  tab.set_storage_full(true)
  set_up(tab, 2, 3)
  toggle(tab, "A1")
  tab.click("Begin sounding")
  expect place(tab) == "A2"
}
