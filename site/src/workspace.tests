import test_tabs { BrowserTab, css, open_tab }
import ./page_helpers {
  choose, drawn_call, marks, mend, open_file, open_grid, place, press_all, record,
  reopen_from_backup,
}

with test_tabs

fn leave_and_return(tab: BrowserTab) {
  tab.click("All plates")
  tab.click(css(".progress"))
}

test "Backspace leaves a finished plate alone once it's been left, and a reload settles a retest" {
  set_time_limit(120s)
  var tab = open_grid(2, 3, keys: "111.131.")
  match each("All plates", "reload", "second tab") {
    "All plates" => leave_and_return(tab)
    "reload" => tab.reload()
    else => tab = open_tab("/")
  }

  press_all(tab, "<<<")
  expect drawn_call(tab, "B2") == "broken"
  expect tab.is_visible("Round 1 is over") and tab.is_visible("Rows confirmed: 2 of 2.")

  tab.click("Both sides")
  tab.click(css(".seen-inside [data-stay=A1]"))
  tab.click("Retest as doubtful")
  expect tab.is_visible("Take back that retest")
  tab.reload()
  tab.click("Both sides")
  tab.click(css(".seen-inside [data-stay=A1]"))
  expect tab.texts(css("h2")) == ["A1 Doubtful"] and not tab.is_visible("Take back that retest")
}

test "a look at the report settles nothing, and an open row's calls can always be taken back" {
  tab = open_grid(2, 3, keys: "111.131.")
  tab.click("Report")
  tab.click("Sounding")
  press_all(tab, "<")
  expect place(tab) == "Row end" and tab.is_visible("Row B, from the far end")
  tab.reload()
  press_all(tab, "<<")
  expect place(tab) == "B2"
}

type Entry = row_end | miscount | last_row_end | retest
type Absence = all_plates | setup_form | reload | second_tab | backup

// Each of these leaves A1 broken, or a broken call that isn't placed.
fn open_after(entry: Entry) -> BrowserTab {
  tab = open_grid(2, 2, keys: match entry {
    :row_end => "31."
    :miscount => "3."
    :last_row_end => "31.11."
    :retest => ""
  })

  if entry == :retest {
    tab.click("Both sides")
    tab.click("Retest as broken")
  }

  tab
}

// Gives the tab that has the plate open afterward.
fn come_back(tab: BrowserTab, absence: Absence) -> BrowserTab {
  match absence {
    :all_plates => leave_and_return(tab)
    :setup_form => {
      choose(tab, "New plate with this pattern…")
      tab.click("Cancel")
    }
    :reload => tab.reload()
    :second_tab => return open_tab("/")
    :backup => reopen_from_backup(tab)
  }

  tab
}

// Uses every key and button that takes something back, and says whether any test went.
fn loses_a_test(tab: BrowserTab) -> Bool {
  before = record(tab).sounding.log
  tab.click("Both sides")
  if tab.is_visible("Take back that retest") { tab.click("Take back that retest") }
  tab.click("Sounding")
  button = css(".row-keys button:first-child")
  if tab.is_enabled(button) { tab.click(button) }
  press_all(tab, "<<")
  record(tab).sounding.log != before
}

test "no entry can be taken back after any way of leaving the plate" {
  set_time_limit(240s)
  tab = open_after(Entry.all[each(0..Entry.all.size)])
  expect not loses_a_test(come_back(tab, Absence.all[each(0..Absence.all.size)]))
}

test "every entry can be taken back where it was made, whoever else has looked or made a note" {
  set_time_limit(120s)
  tab = open_after(Entry.all[each(0..Entry.all.size)])
  other = open_tab("/")
  other.click("Both sides")
  other.type("Note for the work list", "Weeping")
  expect not loses_a_test(other)
  other.click("All plates")

  tab.click("Report")
  expect loses_a_test(tab) and record(tab).notes.values() == ["Weeping"]
}

test "two tabs that take turns can each take back only their own entry" {
  set_time_limit(120s)
  first = open_grid(3, 2, keys: "31.")
  second = open_tab("/")
  if each(true, false) {
    press_all(second, "31.")
  } else {
    second.click("Both sides")
    second.click("Retest as doubtful")
  }

  expect not loses_a_test(first) and loses_a_test(second)
  expect not loses_a_test(first)
}

// A finished plate with B2 broken and retested, from before the page kept who had made an entry.
const earlier_plate = """
  \{"details":\{"name":"Other plate"},"kind":"other","begun":"2027-01-01T09:00:00Z","sounding":\{
  "log":\{"pattern":\{"rows":2,"columns":3},"passes":[
  \{"round":1,"side":"inside","row":0,"from":"low","calls":["sound","sound","sound"]},
  \{"round":1,"side":"inside","row":1,"from":"high","calls":["sound","broken","sound"]}],
  "retests":[\{"stay":\{"row":1,"column":1},"side":"inside","call":"sound"}]},
  "pass":\{"round":1,"side":"inside","row":1,"from":"high","calls":["sound","broken","sound"]},
  "stage":"finished","fresh":"row_end"}}
  """

test "a plate or a backup that was saved earlier still opens, with its entries settled" {
  set_time_limit(120s)
  file = earlier_plate.replace("row_end", each("row_end", "retest"))
  tab = open_tab("/")
  if each(true, false) {
    open_file(tab, file)
  } else {
    tab.store_file("plates/earlier", file)
    tab.click(css(".progress"))
  }

  expect not loses_a_test(tab) and drawn_call(tab, "B2") == "broken"
  expect marks(tab) == ["", ""]
}

test "a plate that was saved earlier can be mended, and its results stay where they were" {
  set_time_limit(120s)
  tab = open_tab("/")
  tab.store_file(
    "plates/earlier",
    earlier_plate.replace(
      `"columns":3`,
      `"columns":4,"gaps":[{"row":0,"column":0},{"row":1,"column":3}]`,
    ),
  )
  tab.click(css(".progress"))
  mend(tab, "B4")
  tab.reload()
  expect drawn_call(tab, "B2") == "broken" and drawn_call(tab, "B4") == "none"
  expect tab.is_visible("Round 1 is over") and tab.is_visible("Rows confirmed: 2 of 2.")
}
