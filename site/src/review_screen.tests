import test_tabs { BrowserTab, css, open_tab }
import ./page_helpers {
  drawn_call, mark, open_example, open_grid, place, press_all, set_up, show_card, totals,
}

with test_tabs

fn open_review() -> BrowserTab {
  tab = open_example()
  tab.click("Both sides")
  tab
}

test "a stay that's picked in either view is ringed in both, and shows all its tests" {
  tab = open_review()
  tab.click(css(".seen-{each("inside", "outside")} [data-stay=B16]"))
  expect tab.attribute(css(".seen-inside .picked"), "cx") == "600"
  expect tab.attribute(css(".seen-outside .picked"), "cx") == "80"
  expect tab.texts(css("figure:has(.seen-inside) figcaption")) == ["From inside"]
  expect tab.texts(css("h2")) == ["B16 Doubtful"]
  expect tab.is_visible("Row B: stay 16 from the back, stay 3 from the front.")
  expect tab.texts(css(".readings li")) == ["Round 1, inside: doubtful", "Round 2, outside: sound"]
}

test "suspects are listed by cluster" {
  tab = open_review()
  expect tab.texts(css("h3"))
    == ["Cluster 1 5 stays, 3 broken", "Cluster 2 3 stays, 0 broken", "On their own", "Not placed"]
  expect tab.texts(css(".chips button")).join(" ") == "B15 C15 C16 B16 C14 F3 F4 G3 B6 J17"
  expect tab.is_visible("Doubtful, near H12 or H13.")
  tab.click("J17")
  expect tab.is_visible("Row J: stay 8 from the back, stay 2 from the front.")
}

test "a stay's card owns up to a bad call that might be its own" {
  tab = open_review()
  warning = "A doubtful call that isn’t placed may belong to this stay."
  expect not tab.is_visible(warning)
  tab.click(css(".seen-inside [data-stay=H12]"))
  expect tab.is_visible(warning)
}

test "a card warns of the worst call that may be its own, just as far as the slip could reach" {
  tab = open_grid(2, 5, keys: "31111.2311.")
  tab.click("Both sides")
  expect tab.texts(css(".chips button")) == ["A1"]
  expect tab.is_visible("Doubtful, near B4 or B5. Broken, near B3 or B4.")
  for (name, call) in [("B5", "doubtful"), ("B4", "broken"), ("B3", "broken")] {
    tab.click(css(".seen-outside [data-stay={name}]"))
    expect tab.texts(css(".warning"))
      == ["A {call} call that isn’t placed may belong to this stay."]
  }

  tab.click(css(".seen-outside [data-stay=B2]"))
  expect tab.count(css(".warning")) == 0
}

test "a card lists every test, and says that they disagree only once they do" {
  tab = open_review()
  tab.click(css(".seen-inside [data-stay=A1]"))
  notice = "These tests disagree, so the worst is shown."
  expect not tab.is_visible(notice)
  tab.click("Retest as broken")
  tab.click("Retest as sound")
  expect tab.is_visible(notice) and tab.texts(css("h2")) == ["A1 Broken"]
  expect tab.texts(css(".readings li")) == [
    "Round 1, inside: sound",
    "Round 2, outside: sound",
    "Retest, outside: broken",
    "Retest, outside: sound",
  ]
}

test "a retest and a note from one tab outlast the calls that another goes on making" {
  set_time_limit(120s)
  keys = open_example()
  review = open_tab("/")
  review.click("Both sides")
  press_all(keys, "31")
  review.click("Retest as doubtful")
  press_all(keys, "11")
  review.type("Note for the work list", "Weeping")
  press_all(keys, "111.")

  review.reload()
  expect place(review) == "F1" and drawn_call(review, "E7") == "broken"
  review.click("Both sides")
  expect review.texts(css(".readings li")).last() == "Retest, outside: doubtful"
  expect review.value("Note for the work list") == "Weeping"
}

test "a sound retest is kept, but doesn't clear a broken stay" {
  tab = open_review()
  tab.type("Retest from", "Inside")
  tab.click("Retest as sound")
  expect tab.texts(css("h2")) == ["B15 Broken"]
  expect tab.texts(css(".readings li")).last() == "Retest, inside: sound"
}

test "a retest can make a cluster, and only the last one can be taken back" {
  tab = open_review()
  tab.type("Find a stay", "a7")
  tab.click("Find")
  tab.click("Retest as doubtful")
  tab.click("Retest as broken")
  expect tab.texts(css("h3"))[1] == "Cluster 2 2 stays, 1 broken"
  tab.click("Take back that retest")
  expect tab.texts(css("h2")) == ["A7 Doubtful"] and not tab.is_visible("Take back that retest")
  tab.click("Sounding")
  expect totals(tab) == "136, 8, 3, 1, 15, 3, 9 of 10"
}

test "a note stays with its stay, and keys aren't calls on this screen" {
  tab = open_review()
  press_all(tab, "13")
  tab.type("Note for the work list", "Weeping at the head")
  tab.click("C15")
  expect tab.value("Note for the work list") == ""
  tab.reload()
  expect place(tab) == "E7"
  tab.click("Both sides")
  expect tab.value("Note for the work list") == "Weeping at the head"
}

test "a new plate has nothing to review" {
  tab = open_grid(1, 1)
  tab.click("Both sides")
  expect tab.texts(css("h2")) == ["A1 No result"]
  expect tab.is_visible("Nothing has been called doubtful or broken so far.")
}

test "a bad call past the end of its row may be in the next" {
  tab = open_grid(2, 3, keys: "112113.")
  tab.click("Both sides")
  expect tab.is_visible("Doubtful, near A1 to A3. Broken, near A3, or in the next row tapped.")
}

test "an open row that has run over from the high end lists its calls out to both ends" {
  set_time_limit(120s)
  tab = open_tab("/")
  set_up(tab, 1, 6)
  tab.type("Tapped first from", "Outside")
  tab.click("Begin sounding")
  mark(tab, "A5 A6", "Outside")
  mark(tab, "A1", "Outside")
  press_all(tab, "3112")
  tab.click("Both sides")
  expect tab.is_visible(
    "Broken, near A4 to A6. Doubtful, near A1 or A2, or in the next row tapped."
  )

  broken = "A broken call that isn’t placed may belong to this stay."
  doubtful = "A doubtful call that isn’t placed may belong to this stay."
  for at, expected in [doubtful, doubtful, "", broken, broken, broken] {
    show_card(tab, "A{at + 1}")
    expect tab.texts(css(".warning")).join("") == expected
  }
}

test "a card gives its stay's marks, and a retest from either side leaves them alone" {
  set_time_limit(120s)
  tab = open_grid(1, 4)
  mark(tab, "A1 A2", "Inside")
  mark(tab, "A2 A3", "Outside")
  tab.click("Both sides")
  for (name, side) in [("A1", "inside"), ("A2", "both sides"), ("A3", "outside")] {
    tab.click(css(".seen-inside [data-stay={name}]"))
    tab.click("Retest as doubtful")
    expect tab.texts(css("h2")) == ["{name} Doubtful"]
    expect tab.texts(css(".marked")) == ["Out of reach from {side}."]
  }

  tab.click(css(".seen-inside [data-stay=A4]"))
  expect tab.count(css(".marked")) == 0
}
