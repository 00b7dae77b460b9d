import test_tabs { css, open_tab }

with test_tabs

test "a stay keeps its name and its mark when the plate is turned round" {
  tab = open_tab("/")
  c15 = css("[data-stay=C15][data-call=broken]")
  fifteen = css(".column-number", text: "15")
  expect tab.attribute(c15, "transform") == "translate(560 80)"
  expect tab.attribute(fifteen, "x") == "560"
  expect tab.attribute(css("rect.stray"), "x") == "424"
  expect tab.texts(css(".edge")) == ["back", "front"]

  tab.click("Outside view")
  expect tab.attribute(c15, "transform") == "translate(120 80)"
  expect tab.attribute(fifteen, "x") == "120"
  expect tab.attribute(css("rect.stray"), "x") == "184"
  expect tab.texts(css(".edge")) == ["front", "back"]
}
