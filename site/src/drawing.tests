import test_tabs { css, open_tab }

with test_tabs

test "each kind of mark is drawn as often as the example calls for" {
  tab = open_tab("/")
  shapes = ["sound", "doubtful", "broken", "untested", "dispute"]
  expect shapes.map(shape => tab.count(css(".drawing .glyph-{shape}"))) == [137, 7, 3, 15, 4]
}

test "a cluster's halo and number go with its stays, and the band lies along row H" {
  tab = open_tab("/")
  expect tab.count(css(".halo[d='M80 200L120 200h0M80 200L80 240h0M120 200L80 240h0']")) == 1
  expect tab.attribute(css(".cluster-number", text: "2"), "transform") == "translate(60 180)"

  tab.click("Outside view")
  expect tab.count(css(".halo[d='M600 200L560 200h0M600 200L600 240h0M560 200L600 240h0']")) == 1
  expect tab.attribute(css(".cluster-number", text: "2"), "transform") == "translate(540 180)"
  expect tab.texts(css("text[y='280']")) == ["H", "H"]
  expect tab.attribute(css("rect.unconfirmed"), "y") == "263"
}

test "the ring for a call that isn't placed takes in both H12 and H13" {
  tab = open_tab("/")
  expect tab.count(css("rect.stray[data-heard=doubtful][x='424'][y='266'][width='72']")) == 1
}
