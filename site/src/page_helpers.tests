import test_tabs { BrowserTab, css, open_tab }

// The example opens at E7, in a round from outside, with seven stays of the row to go.
pub fn open_example() -> BrowserTab {
  tab = open_tab("/")
  tab.click("Try the example")
  tab
}

// Presses each key in turn. A full stop stands for Enter, and < for Backspace.
pub fn press_all(tab: BrowserTab, keys: Str) {
  for key in keys.chars {
    tab.press(if key == '.' { "enter" } else if key == '<' { "backspace" } else { "{key}" })
  }
}

pub fn place(tab: BrowserTab) -> Text { tab.texts(css(".place")).join("") }

// Sound, doubtful, broken, no result, clusters, and rows confirmed.
pub fn totals(tab: BrowserTab) -> Text { tab.texts(css(".tally dd")).join(", ") }

pub fn drawn_call(tab: BrowserTab, name: Str) -> Text {
  tab.attribute(css("[data-stay={name}]"), "data-call") else "none"
}

// Goes from the first screen to the form, and asks for a plain grid.
pub fn set_up(tab: BrowserTab, rows: Int, columns: Int) {
  tab.click("Set up a plate")
  tab.type("Kind of plate", "Other plate")
  tab.type("Rows", "{rows}")
  tab.type("Columns", "{columns}")
}

// A new tab with a plain grid in it, after these keys.
pub fn open_grid(rows: Int, columns: Int, keys: Str = "") -> BrowserTab {
  tab = open_tab("/")
  set_up(tab, rows, columns)
  tab.click("Begin sounding")
  press_all(tab, keys)
  tab
}
