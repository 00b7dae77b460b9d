import test_tabs { css, open_tab }
import ./page_helpers { Silence, last_spoken, place, press_all, set_up, totals }
import ./speaker { Speaker }

with test_tabs, Speaker = Silence {}

test "README.md's small plate goes as it's shown, from setting up to the work list" {
  set_time_limit(120s)
  tab = open_tab("/")
  set_up(tab, 2, 4)
  tab.click("Begin sounding")
  expect place(tab) == "A1"
  press_all(tab, "1311")
  expect last_spoken() == "End of row Alpha."
  press_all(tab, ".")
  expect place(tab) == "B4"
  press_all(tab, "111.")
  expect last_spoken() == "Stop. Row Bravo is 1 short."
  tab.click("Tap row B again")
  press_all(tab, "1211.")
  expect tab.is_visible("Round 1 is over")

  tab.click("See the report")
  expect totals(tab) == "6, 1, 1, 0, 0, 1, 2 of 2"
  expect tab.texts(css(".item-place")) == ["A2", "B3"]
  expect tab.texts(css("td small")) == ["stay 2 from the datum end", "stay 2 from the far end"]
  expect tab.texts(css(".item-call")) == ["Broken", "Doubtful"]
  expect tab.texts(css(".item-cluster")) == ["1", "1"]
  expect tab.texts(css(".evidence div")) == ["Round 1, inside: broken", "Round 1, inside: doubtful"]
  expect tab.is_visible("Print") and tab.count(css(".boxes")) == 2
}
