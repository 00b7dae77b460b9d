import test_tabs { BrowserTab, css, open_tab }
import ./backup
import ./call { Call }
import ./helpers { names }
import ./pattern { Side }
import ./plate { Plate }
import ./speaker { Speaker }

// A speaker that makes no sound. A test reads what it was given from `Speaker.say.calls`.
pub data Silence {}

pub Silence is Speaker {
  fn say(self, _words: Str) {}
  fn ring(self, _call: Call) {}
}

pub fn last_spoken() -> Text { Speaker.say.calls.last()?.args.words else "" }

// The example opens at E7, in a round from outside, with seven stays of the row to go.
pub fn open_example() -> BrowserTab {
  tab = open_tab("/")
  tab.click("Try the example")
  tab
}

// Presses each key in turn. A full stop stands for Enter, and < for Backspace.
pub fn press_all(tab: BrowserTab, keys: Str) {
  for key in keys.chars {
    tab.press(if key == '.' { "enter" } else if key == '<' { "backspace" } else { "{key}" })
  }
}

pub fn place(tab: BrowserTab) -> Text { tab.texts(css(".place")).join("") }

// Sound, doubtful, broken, not placed, no result, clusters, and rows confirmed.
pub fn totals(tab: BrowserTab) -> Text { tab.texts(css(".tally dd")).join(", ") }

pub fn drawn_call(tab: BrowserTab, name: Str) -> Text {
  tab.attribute(css("[data-stay={name}]"), "data-call") else "none"
}

// Goes from the first screen to the form, and asks for a plain grid.
pub fn set_up(tab: BrowserTab, rows: Int, columns: Int) {
  tab.click("Set up a plate")
  tab.type("Kind of plate", "Other plate")
  tab.type("Rows", "{rows}")
  tab.type("Columns", "{columns}")
}

// A new tab with a plain grid in it, after these keys.
pub fn open_grid(rows: Int, columns: Int, keys: Str = "") -> BrowserTab {
  tab = open_tab("/")
  set_up(tab, rows, columns)
  tab.click("Begin sounding")
  press_all(tab, keys)
  tab
}

pub fn choose(tab: BrowserTab, item: Str) {
  tab.click("This plate")
  tab.click(item)
}

pub fn open_file(tab: BrowserTab, contents: [u8]) {
  tab.add_file("plate.json", "application/json", contents)
  tab.type(css("input[type=file]"), "plate.json")
}

// The whole record of the open plate, as a backup has it.
pub fn record(tab: BrowserTab) -> Plate {
  choose(tab, "Download a backup")
  file = tab.downloads().last() else panic("a backup has been downloaded")
  backup.read(file.text()) else panic("a backup reads back")
}

// Leaves the open plate, and opens its backup as another.
pub fn reopen_from_backup(tab: BrowserTab) {
  file = backup.write(record(tab))
  tab.click("All plates")
  open_file(tab, file)
}

// Marks or clears a block such as "B3 A1", or one stay.
pub fn mark(tab: BrowserTab, corners: Str, side: Str, button: Str = "Mark") {
  (first, second) = corners.cut(' ')
  tab.click("Out of reach…")
  tab.type("Side", side)
  tab.type("Corner", first)
  if second is some(name) { tab.type("Opposite corner", name) }
  tab.click(button)
}

// The stays that a backup has as marked from inside, and then those from outside.
pub fn marks(tab: BrowserTab) -> List<Text> {
  sounding = record(tab).sounding
  Side.all.map(side => {
    names(sounding.log.pattern.places().filter(it => sounding.out_of_reach.has(it, side)))
  })
}

pub fn mend(tab: BrowserTab, name: Str) {
  choose(tab, "Add or remove a stay…")
  tab.type("Place", name)
  tab.click("Add or remove")
}

// Looks at the sheet, and goes back to the keys.
pub fn warning(tab: BrowserTab) -> List<Text> {
  tab.click("Report")
  lines = tab.texts(css(".unfinished > *"))
  tab.click("Sounding")
  lines
}

pub fn show_card(tab: BrowserTab, name: Str) {
  tab.click("Both sides")
  tab.click(css(".seen-inside [data-stay={name}]"))
}
