import test_tabs { BrowserTab, css, open_tab }
import ./page_helpers { choose, mark, open_grid, reopen_from_backup }

with test_tabs

test "each kind of glyph is drawn as often as the example calls for" {
  tab = open_tab("/")
  shapes = ["sound", "doubtful", "broken", "untested", "dispute"]
  expect shapes.map(shape => tab.count(css(".drawing .glyph-{shape}"))) == [137, 7, 3, 15, 4]
}

test "a cluster's halo and number go with its stays, and the band lies along row H" {
  tab = open_tab("/")
  expect tab.count(css(".halo[d='M80 200L120 200h0M80 200L80 240h0M120 200L80 240h0']")) == 1
  expect tab.attribute(css(".cluster-number", text: "2"), "transform") == "translate(60 180)"

  tab.click("Outside view")
  expect tab.count(css(".halo[d='M600 200L560 200h0M600 200L600 240h0M560 200L600 240h0']")) == 1
  expect tab.attribute(css(".cluster-number", text: "2"), "transform") == "translate(540 180)"
  expect tab.texts(css("text[y='280']")) == ["H", "H"]
  expect tab.attribute(css("rect.unconfirmed"), "y") == "263"
}

test "the ring for a call that isn't placed takes in both H12 and H13" {
  tab = open_tab("/")
  expect tab.count(css("rect.stray[data-heard=doubtful][x='424'][y='266'][width='72']")) == 1
}

// A1 is the only stay that's shaded, at the top right of the outside view.
fn check_shading(tab: BrowserTab) {
  expect tab.count(css(".seen-inside .shade")) == 0 and tab.count(css(".seen-outside .shade")) == 1
  expect tab.attribute(css("[data-shaded=A1]"), "transform") == "translate(80 0)"
  expect tab.is_visible(css("[data-shaded=A1] .glyph-hatch"))
}

test "a stay is shaded only from its side, on every screen, and wherever its plate is taken" {
  set_time_limit(120s)
  tab = open_grid(2, 3)
  mark(tab, "A1", "Outside")
  match each("as it is", "reload", "backup", "copy") {
    "reload" => tab.reload()
    "backup" => reopen_from_backup(tab)
    "copy" => {
      choose(tab, "New plate with this pattern…")
      tab.type("Tapped first from", "Outside")
      check_shading(tab)
      tab.type("Tapped first from", "Inside")
      tab.click("Begin sounding")
    }
    else => {}
  }

  expect tab.count(css(".shade")) == 0
  tab.click("Outside view")
  check_shading(tab)
  tab.click("Both sides")
  check_shading(tab)
  tab.click("Report")
  tab.set_printing(true)
  check_shading(tab)
  expect tab.texts(css(".legend li:has(.glyph-hatch)")) == ["Out of reach"]
}
