import test_tabs { css, role }
import ./page_helpers { Silence, mark, open_example, open_grid, place, press_all }

with test_tabs, Speaker = Silence {}

fn spoken() -> List<Text> { Speaker.say.calls.map(it => it.args.words) }

test "the page is quiet until the last stay, and then names the row's end and the next row" {
  tab = open_example()
  press_all(tab, "111111")
  expect spoken().is_empty() and Speaker.ring.calls.size == 6
  press_all(tab, "1..")
  expect spoken() == ["End of row Echo.", "Count agrees. Row Foxtrot, 18 stays, from the back."]
}

test "bad calls are read back, and each extra call is counted aloud" {
  tab = open_example()
  press_all(tab, "21111131.")
  expect spoken()
    == ["Doubtful.", "Broken. End of row Echo.", "1 over.", "Stop. Row Echo is 1 over."]
}

test "a key that's refused says stop again, and doesn't ring as if it had counted" {
  tab = open_example()
  press_all(tab, ".1")
  tab.click("Tap row E again")
  stop = "Stop. Row Echo is 7 short."
  expect spoken() == [stop, stop, "Row Echo, 18 stays, from the front."]
  expect Speaker.ring.calls.is_empty()
}

test "a key on the screen that's off says stop again too" {
  tab = open_example()
  tab.click("End row")
  tab.click("Broken")
  stop = "Stop. Row Echo is 7 short."
  expect spoken() == [stop, stop] and Speaker.ring.calls.is_empty()
}

test "with the voice and tones off, the page speaks only when it's asked to" {
  tab = open_example()
  tab.click("Voice")
  tab.click("Tones")
  tab.reload()
  tab.click("Say my place")
  press_all(tab, "3111111.")
  expect spoken() == ["Row Echo. Next is stay 12 from the front."] and Speaker.ring.calls.is_empty()
}

test "Enter still ends the row after another control has been used" {
  tab = open_example()
  press_all(tab, "1111111")
  tab.click(
    each("Say my place", "Tones", "Inside view", role(:tab, "Sounding"), css("[data-stay=A1]"))
  )
  press_all(tab, ".")
  expect place(tab) == "F1"
}

test "the count that's spoken is of the stays in reach, but directions count them all" {
  tab = open_grid(1, 5)
  mark(tab, "A2", "Inside")
  mark(tab, "A3", "Outside")
  tab.click("Say my place")
  press_all(tab, "1")
  tab.click("Say my place")
  press_all(tab, "1111.")
  expect spoken() == [
    "Row Alpha, 4 stays, from the datum end.",
    "Row Alpha, 4 stays, from the datum end.",
    "Row Alpha. Next is stay 3 from the datum end.",
    "End of row Alpha.",
    "1 over.",
    "Stop. Row Alpha is 1 over.",
  ]
}

test "a stay that can't be reached is read back, with no tone, and is refused like any call" {
  tab = open_grid(1, 2)
  tab.click("Can't reach")
  press_all(tab, "00.")
  tab.click("Can't reach")
  stop = "Stop. Row Alpha is 1 over."
  expect spoken()
    == ["Out of reach.", "Out of reach. End of row Alpha.", "Out of reach. 1 over.", stop, stop]
  expect Speaker.ring.calls.is_empty()
}
