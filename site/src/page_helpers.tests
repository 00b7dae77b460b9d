import test_tabs { BrowserTab, css, open_tab }

// The example opens at E7, in a round from outside, with seven stays of the row to go.
pub fn open_example() -> BrowserTab {
  tab = open_tab("/")
  tab.click("Try the example")
  tab
}

// Presses each key in turn. A full stop stands for Enter, and < for Backspace.
pub fn press_all(tab: BrowserTab, keys: Str) {
  for key in keys.chars {
    tab.press(if key == '.' { "enter" } else if key == '<' { "backspace" } else { "{key}" })
  }
}

pub fn place(tab: BrowserTab) -> Text { tab.texts(css(".place")).join("") }

// Sound, doubtful, broken, no result, clusters, and rows confirmed.
pub fn totals(tab: BrowserTab) -> Text { tab.texts(css(".tally dd")).join(", ") }

pub fn drawn_call(tab: BrowserTab, name: Str) -> Text {
  tab.attribute(css("[data-stay={name}]"), "data-call") else "none"
}
