import test_tabs { css, open_tab, wait }
import ./page_helpers {
  choose, drawn_call, open_example, open_file, open_grid, place, press_all, record, set_up, totals,
}
import ./plate { Details, Plate }

with test_tabs

test "a backup carries the tests and the place to another device, even if saving has failed" {
  tab = open_example()
  tab.set_storage_full(true)
  press_all(tab, "11")
  expect tab.texts(css(".alert")) == [
    "This browser isn’t saving your work. Download a backup before you leave. "
      + "Until this clears, changes made in another tab may be lost.",
  ]
  choose(tab, "Download a backup")

  phone = open_tab("/", browser: "phone")
  open_file(phone, tab.downloads()[0].body)
  expect place(phone) == "E5" and totals(phone) == "137, 7, 3, 1, 15, 2, 9 of 10"
}

test "some other file is refused" {
  tab = open_tab("/")
  open_file(tab, "[1, 2]".bytes)
  expect tab.is_visible("That file isn’t a backup of a plate.")
}

test "a copy has the pattern and none of the results, and the original is kept" {
  tab = open_example()
  choose(tab, "New plate with this pattern…")
  press_all(tab, "3")
  tab.click("Begin sounding")
  expect totals(tab) == "0, 0, 0, 0, 162, 0, 0 of 10"
  tab.click("All plates")
  expect tab.texts(css(".progress")).sorted()
    == ["0 of 10 rows confirmed, 0 to judge", "9 of 10 rows confirmed, 11 to judge"]
}

test "names change only on Save, and digits in them aren't calls" {
  tab = open_example()
  choose(tab, "Edit the names…")
  tab.type("Plate name", "Forgotten")
  tab.click("Cancel")
  choose(tab, "Edit the names…")
  tab.type("Locomotive", "")
  press_all(tab, "123.")
  expect tab.texts(css("h1")) == ["123 · Left side"] and place(tab) == "E7"
}

test "editing the names changes nothing else" {
  set_time_limit(120s)
  tab = open_grid(2, 3, keys: "111.")
  tab.click("Both sides")
  tab.click(css(".seen-inside [data-stay=A2]"))
  tab.type("Note for the work list", "weeps")
  before = record(tab)
  choose(tab, "Edit the names…")
  tab.type("Locomotive", "4501")
  tab.click("Save")
  expect record(tab) == Plate { ..before, details: Details { name: "Other plate", engine: "4501" } }

  tab.click("Sounding")
  expect tab.texts(css("h1")) == ["4501 · Other plate"] and place(tab) == "B3"
  tab.click("Report")
  expect tab.texts(css(".item-place")) == ["A2"] and tab.texts(css(".evidence em")) == ["weeps"]
}

test "a plate whose name is blanked goes by its kind, and the newest plate is listed first" {
  set_time_limit(120s)
  tab = open_tab("/")
  set_up(tab, 2, 3)
  tab.type("Plate name", "Crown")
  tab.type("Locomotive", "4501")
  tab.click("Begin sounding")
  choose(tab, "Edit the names…")
  tab.type("Plate name", "  ")
  tab.click("Save")
  expect tab.texts(css("h1")) == ["4501 · Other plate"]
  choose(tab, "Download a backup")
  expect tab.downloads().map(file => file.name) == ["4501 · Other plate.json"]

  wait(1s)
  tab.click("All plates")
  set_up(tab, 2, 3)
  tab.type("Plate name", "Later")
  tab.click("Begin sounding")
  tab.click("All plates")
  expect tab.texts(css("li button strong")) == ["Later", "4501 · Other plate"]
}

test "a plate is deleted only after a yes" {
  tab = open_example()
  choose(tab, "Delete…")
  tab.click("Cancel")
  expect place(tab) == "E7"
  choose(tab, "Delete…")
  tab.click("Delete")
  tab.reload()
  expect tab.is_visible("Set up a plate") and tab.count(css(".progress")) == 0
}

test "deleting a plate touches no other" {
  set_time_limit(120s)
  tab = open_grid(2, 3, keys: "131.")
  first = record(tab)
  tab.click("All plates")
  set_up(tab, 1, 1)
  tab.click("Begin sounding")
  choose(tab, "Delete…")
  tab.click("Delete")
  tab.reload()
  expect tab.texts(css(".progress")) == ["1 of 2 rows confirmed, 1 to judge"]
  tab.click(css(".progress"))
  expect drawn_call(tab, "A2") == "broken" and record(tab) == first
}

test "a saved plate that's damaged doesn't vanish without a word" {
  tab = open_tab("/")
  tab.store_file("plates/damaged", "[".bytes)
  tab.reload()
  expect tab.is_visible("1 saved plate couldn’t be read. Open a backup if you have one.")
}

test "after a backup at the end of a row, Enter ends the row and the next call counts" {
  tab = open_example()
  press_all(tab, "1111111")
  choose(tab, "Download a backup")
  press_all(tab, ".3")
  expect place(tab) == "F2"
}

test "however the menu is used by pointer, Enter then ends the row" {
  set_time_limit(120s)
  tab = open_example()
  press_all(tab, "1111111")
  tab.click("This plate")
  (first, then) = each(
    (css(".floating-backdrop"), ""),
    ("Download a backup", ""),
    ("Edit the names…", "Save"),
    ("Edit the names…", "Cancel"),
    ("New plate with this pattern…", "Cancel"),
    ("Add or remove a stay…", "Cancel"),
    ("Delete…", "Cancel"),
  )
  tab.click(first)
  if not then.is_empty() { tab.click(then) }
  press_all(tab, ".")
  expect place(tab) == "F1"
}

test "the menu still works from the keyboard, and gives its button the focus back" {
  tab = open_example()
  tab.press_in("This plate", "enter")
  tab.press("down")
  tab.press("down")
  tab.press("enter")
  expect tab.downloads().size == 1 and tab.is_focused("This plate") and place(tab) == "E7"
}
