import test_tabs { BrowserTab, css, open_tab }
import ./page_helpers { drawn_call, open_grid, place, press_all }

with test_tabs

fn leave_and_return(tab: BrowserTab) {
  tab.click("All plates")
  tab.click(css(".progress"))
}

test "Backspace leaves a finished plate alone once it's been left, and a reload settles a retest" {
  set_time_limit(120s)
  var tab = open_grid(2, 3, keys: "111.131.")
  match each("All plates", "reload", "second tab") {
    "All plates" => leave_and_return(tab)
    "reload" => tab.reload()
    else => tab = open_tab("/")
  }

  press_all(tab, "<<<")
  expect drawn_call(tab, "B2") == "broken"
  expect tab.is_visible("Round 1 is over") and tab.is_visible("Rows confirmed: 2 of 2.")

  tab.click("Both sides")
  tab.click(css(".seen-inside [data-stay=A1]"))
  tab.click("Retest as doubtful")
  expect tab.is_visible("Take back that retest")
  tab.reload()
  tab.click("Both sides")
  tab.click(css(".seen-inside [data-stay=A1]"))
  expect tab.texts(css("h2")) == ["A1 Doubtful"] and not tab.is_visible("Take back that retest")
}

test "a look at the report settles nothing, and an open row's calls can always be taken back" {
  tab = open_grid(2, 3, keys: "111.131.")
  tab.click("Report")
  tab.click("Sounding")
  press_all(tab, "<")
  expect place(tab) == "Row end" and tab.is_visible("Row B, from the far end")
  tab.reload()
  press_all(tab, "<<")
  expect place(tab) == "B2"
}
