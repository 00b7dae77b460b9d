import test_tabs { css, open_tab }
import ./page_helpers { open_example, press_all }

with test_tabs

test "a stay keeps its name and its result when the plate is turned round" {
  tab = open_tab("/")
  c15 = css("[data-stay=C15][data-call=broken]")
  fifteen = css(".column-number", text: "15")
  expect tab.attribute(c15, "transform") == "translate(560 80)"
  expect tab.attribute(fifteen, "x") == "560"
  expect tab.attribute(css("rect.stray"), "x") == "424"
  expect tab.texts(css(".edge")) == ["back", "front"]

  tab.click("Outside view")
  expect tab.attribute(c15, "transform") == "translate(120 80)"
  expect tab.attribute(fifteen, "x") == "120"
  expect tab.attribute(css("rect.stray"), "x") == "184"
  expect tab.texts(css(".edge")) == ["front", "back"]
}

test "every screen fits a phone, and the keys never move under a finger" {
  set_time_limit(120s)
  tab = open_example()
  tab.resize(360, 780)
  top = tab.bounding_box("Broken").y
  for keys in ["1111111", "1", "<."] {
    press_all(tab, keys)
    expect tab.bounding_box("Broken").y == top
  }

  end_row = tab.bounding_box("End row")
  expect end_row.y + end_row.height <= 780.0
  for button in ["Both sides", "Report", "All plates", "Set up a plate", "Begin sounding"] {
    tab.click(button)
    expect not tab.overflows_horizontally(css("html"))
  }
}

test "every screen says just once that the browser isn't saving" {
  set_time_limit(120s)
  tab = open_example()
  tab.set_storage_full(true)
  press_all(tab, "1")
  for screen in ["Sounding", "Both sides", "Report", "All plates", "Set up a plate"] {
    tab.click(screen)
    expect tab.screen().split_text("This browser isn’t saving your work").list().size == 2
    expect tab.count(css(".alert")) == 1
  }
}

test "nothing that's clicked or typed makes the page panic" {
  set_time_limit(120s)
  open_example().run_random_steps(150)
}
