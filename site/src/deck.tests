import test_tabs { BrowserTab, css, open_blank_tab }
import ./page_helpers { drawn_call, place, set_up, totals }
import ./speaker { Speaker }

data Listener {}

Listener is Speaker {
  fn say(self, _words: Str) {}
  fn ring(self, _call: Call) {}
}

with test_tabs, Speaker = Listener {}

fn open_phone(width: Int, height: Int) -> BrowserTab {
  tab = open_blank_tab()
  tab.add_touch_screen()
  tab.resize(width, height)
  tab.visit("/")
  tab
}

fn scrolled(tab: BrowserTab) -> F64 { -tab.bounding_box(css(".app")).y }

// A point of the screen that's just inside this button's top edge.
fn spot_on(tab: BrowserTab, label: Str) -> (F64, F64) {
  box = tab.bounding_box(label)
  (box.x + box.width / 2.0, box.y + 2.0)
}

// Touches a point of the screen, whatever is there by now.
fn tap_spot(tab: BrowserTab, spot: (F64, F64)) {
  app = tab.bounding_box(css(".app"))
  tab.finger_down(css(".app"), spot.0 - app.x, spot.1 - app.y)
  tab.finger_up()
}

// Scrolls until the top of this button is `y` px down the screen, or as near as the page allows.
fn scroll_until(tab: BrowserTab, label: Str, y: F64) {
  tab.scroll_by(css("html"), 0.0, tab.bounding_box(label).y - y)
}

test "on a small phone, seven taps in one spot on Sound are seven calls" {
  set_time_limit(120s)
  (width, height) = each((390, 664), (375, 667), (412, 700))
  tab = open_phone(width, height)
  tab.tap("Try the example")
  spot = spot_on(tab, "Sound")
  for _ in 0..7 { tap_spot(tab, (spot.0, spot.1 + 50.0)) }
  expect tab.count(css(".tape [data-heard=sound]")) == 18 and scrolled(tab) == 0.0
  expect Speaker.say.calls.last()?.args.words == "End of row Echo."
}

test "a new plate opens at the top, and a key that's half in sight can be tapped twice" {
  set_time_limit(120s)
  tab = open_phone(375, 553)
  set_up(tab, 6, 10)
  tab.tap("Begin sounding")
  expect scrolled(tab) == 0.0

  scroll_until(tab, "Doubtful", 553.0 - tab.bounding_box("Doubtful").height / 2.0)
  (doubtful, sound) = (spot_on(tab, "Doubtful"), spot_on(tab, "Sound"))
  for _ in 0..2 { tap_spot(tab, doubtful) }
  for _ in 0..8 { tap_spot(tab, sound) }
  tab.tap("End row")
  expect drawn_call(tab, "A1") == "doubtful" and drawn_call(tab, "A2") == "doubtful"
  expect totals(tab) == "8, 2, 0, 0, 50, 1, 1 of 6" and place(tab) == "B10"
}
