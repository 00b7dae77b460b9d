import test_tabs { BoundingBox, BrowserTab, css, open_blank_tab }
import ./page_helpers {
  Silence, choose, drawn_call, last_spoken, open_grid, place, press_all, set_up, totals,
}
import ./speaker { Speaker }

with test_tabs, Speaker = Silence {}

fn open_phone(width: Int, height: Int) -> BrowserTab {
  tab = open_blank_tab()
  tab.add_touch_screen()
  tab.resize(width, height)
  tab.visit("/")
  tab
}

fn scrolled(tab: BrowserTab) -> F64 { -tab.bounding_box(css(".app")).y }

// A point of the screen that's just inside this button's top edge.
fn spot_on(tab: BrowserTab, label: Str) -> (F64, F64) {
  box = tab.bounding_box(label)
  (box.x + 20.0, box.y + 2.0)
}

// Touches a point of the screen, whatever is there by now. The step would scroll a smaller target
// into view, so it's aimed at the whole page.
fn tap_spot(tab: BrowserTab, spot: (F64, F64)) {
  app = tab.bounding_box(css(".app"))
  tab.finger_down(css(".app"), spot.0 - app.x, spot.1 - app.y)
  tab.finger_up()
}

// Scrolls until the top of this button is `y` px down the screen, or as near as the page allows.
fn scroll_until(tab: BrowserTab, label: Str, y: F64) {
  tab.scroll_by(css("html"), 0.0, tab.bounding_box(label).y - y)
}

test "on a small phone, seven taps in one spot on Sound are seven calls" {
  set_time_limit(120s)
  (width, height) = each((390, 664), (375, 667), (412, 700))
  tab = open_phone(width, height)
  tab.tap("Try the example")
  spot = spot_on(tab, "Sound")
  for _ in 0..7 { tap_spot(tab, (spot.0, spot.1 + 50.0)) }
  expect tab.count(css(".tape [data-heard=sound]")) == 18 and scrolled(tab) == 0.0
  expect last_spoken() == "End of row Echo."
}

test "a new plate opens at the top, and a key that's half in sight can be tapped twice" {
  set_time_limit(120s)
  tab = open_phone(375, 553)
  set_up(tab, 6, 10)
  tab.tap("Begin sounding")
  expect scrolled(tab) == 0.0

  scroll_until(tab, "Doubtful", 553.0 - tab.bounding_box("Doubtful").height / 2.0)
  (doubtful, sound) = (spot_on(tab, "Doubtful"), spot_on(tab, "Sound"))
  for _ in 0..2 { tap_spot(tab, doubtful) }
  for _ in 0..8 { tap_spot(tab, sound) }
  tab.tap("End row")
  expect drawn_call(tab, "A1") == "doubtful" and drawn_call(tab, "A2") == "doubtful"
  expect totals(tab) == "8, 2, 0, 0, 50, 1, 1 of 6" and place(tab) == "B10"
}

table label_for(key: Char) -> Str {
  '1'  => "Sound"
  '2'  => "Doubtful"
  '3'  => "Broken"
  '0'  => "Can't reach"
  '<'  => "Take back"
  else => "End row"
}

fn keys_and_scroll(tab: BrowserTab) -> (List<BoundingBox>, F64) {
  (tab.bounding_boxes(css(".keys button, .row-keys button")), scrolled(tab))
}

// With this key's top at `y`, presses it by its top edge, and sees that nothing moves meanwhile.
fn press_in_place(tab: BrowserTab, key: Char, y: F64) {
  scroll_until(tab, label_for(key), y)
  before = keys_and_scroll(tab)
  (spot, app) = (spot_on(tab, label_for(key)), tab.bounding_box(css(".app")))
  tab.point_at(css(".app"), spot.0 - app.x, spot.1 - app.y)
  tab.pointer_down()
  expect keys_and_scroll(tab) == before
  tab.pointer_up()
  expect keys_and_scroll(tab) == before
}

// The counter goes through all that it can say. A throat plate's edges have the longest names.
test "no key scrolls the page or moves a key, at any size and however it's scrolled" {
  set_time_limit(240s)
  (width, height) = each((280, 400), (320, 568), (390, 664), (683, 600), (861, 400), (1280, 800))
  tab = open_phone(width, height)
  tab.click("Set up a plate")
  tab.type("Kind of plate", "Throat plate")
  tab.type("Rows", "4")
  tab.type("Columns", "3")
  tab.click("Begin sounding")
  for y in [F64(height - 10), 0.0, F64(height / 2)] {
    for key in "1<2301<.".chars { press_in_place(tab, key, y) }
  }

  expect totals(tab) == "0, 3, 3, 0, 6, 1, 3 of 4"
}

test "the keyboard never scrolls the page or moves a key, as a row runs over or the totals grow" {
  set_time_limit(240s)
  tab = open_grid(11, 1, keys: "1.".repeat(9))
  (width, height) = each((320, 400), (861, 300))
  tab.resize(width, height)
  for y in [0.0, 5000.0] {
    tab.scroll_by(css("html"), 0.0, y)
    before = keys_and_scroll(tab)
    for keys in ["1.", "<<"] {
      press_all(tab, keys)
      expect keys_and_scroll(tab) == before
    }
  }

  before = keys_and_scroll(tab)
  press_all(tab, "1".repeat(150))
  expect keys_and_scroll(tab) == before and place(tab) == "149 over"
}

test "a call that can't be saved doesn't scroll the page or move a key, and the warning is in sight" {
  set_time_limit(120s)
  (width, height) = each((390, 664), (1280, 800))
  tab = open_phone(width, height)
  tab.click("Try the example")
  for is_full in [true, false] {
    tab.set_storage_full(is_full)
    press_in_place(tab, '1', 5000.0)
    expect tab.count(css(".alert")) == if is_full { 1 } else { 0 }
    if is_full {
      warning = tab.bounding_box(css(".alert"))
      expect warning.y >= 0.0 and warning.y + warning.height <= F64(height)
      expect not tab.bounding_boxes(css("button")).any(button => button.overlaps(warning))
    }
  }
}

// A second tap on one of these could otherwise land on a key, and be taken for a call.
test "a control that hands the focus back to the keys doesn't scroll the page or move a key" {
  set_time_limit(120s)
  tab = open_phone(375, 553)
  tab.click("Try the example")
  for label in ["Inside view", "Sounding", "Say my place", "Voice"] {
    scroll_until(tab, label, 100.0)
    before = keys_and_scroll(tab)
    tab.tap(label)
    expect keys_and_scroll(tab) == before and tab.is_focused(css("#deck"))
  }
}

test "however a plate is opened, it's at the top" {
  set_time_limit(120s)
  tab = open_phone(375, 200)
  tab.tap("Try the example")
  expect scrolled(tab) == 0.0
  choose(tab, "New plate with this pattern…")
  tab.tap(each("Begin sounding", "Cancel"))
  expect scrolled(tab) == 0.0
  tab.tap("All plates")
  tab.tap(css("li:last-child .progress"))
  expect scrolled(tab) == 0.0
}
