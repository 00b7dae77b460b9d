import ./helpers { names, pass_on, stay }

fn places(pass: Pass) -> List<Text> {
  strays_in(Pattern { rows: 1, columns: 5 }, pass).map(stray => names(stray.near))
}

expect places(pass_on("A", "ssbss")).is_empty()

test "in a short row, a call may belong further along" {
  expect places(pass_on("A", "bsd")) == ["A1 A2 A3", "A3 A4 A5"]
  expect places(pass_on("A", "bsss", from: :high)) == ["A4 A5"]
}

test "in a long row, a call may belong further back, but never off the plate" {
  expect places(pass_on("A", "bsdssb")) == ["A1", "A2 A3", "A5"]
}

test "in an open row, a call is where it was counted until the row runs over" {
  pattern = Pattern { rows: 1, columns: 3 }
  expect strays_in_open(pattern, pass_on("A", each("sb", "sbs"))).map(it => names(it.near))
    == ["A2"]
  expect strays_in_open(pattern, pass_on("A", "sbss")).map(it => names(it.near)) == ["A1 A2"]
}

// This acts out the slips, and knows nothing of how the stays are worked out.
test "wherever calls are missed, or doubled, the stay that's really broken is listed" {
  pattern = Pattern { rows: 1, columns: 5, gaps: Set.of([stay("A2")]) }
  (from, route) = each((End.low, ["A1", "A3", "A4", "A5"]), (End.high, ["A5", "A4", "A3", "A1"]))
  (broken, slips, presses) = (each(0..4), [each(0..4), each(0..4)], each(0, 2))
  keys = List.filled_by(4, at => {
    (if at == broken { "b" } else { "s" }).repeat(if slips.has(at) { presses } else { 1 })
  })

  strays = strays_in(pattern, pass_on("A", keys.join(""), from: from))
  expect strays.size == keys[broken].size
  expect strays.all(stray => stray.near.has(stay(route[broken])))
}

type Fate = in_reach | skipped | skipped_but_tapped

// This too acts it out. Each of five stays has each fate, and every call is broken.
test "whichever skipped stays are tapped, each call is listed with the stay that it was for" {
  pattern = Pattern { rows: 1, columns: 5 }
  (fates, from) = (List.filled_by(5, _ => Fate.all[each(0..3)]), each(End.low, End.high))
  tapped = pattern.stays_from(0, from).filter(it => fates[it.column] != :skipped)
  pass = Pass {
    ..pass_on("A", "b".repeat(tapped.size), from: from),
    skipped: pattern.stays().map(it => it.column).filter(column => fates[column] != :in_reach),
  }

  if not fates.has(:skipped_but_tapped) { return }
  for strays in [strays_in(pattern, pass), strays_in_open(pattern, pass)] {
    expect strays.size == tapped.size
    expect strays.all(stray => stray.near.has(tapped[stray.position]))
  }
}

test "a call is counted along the stays in reach, and may be for one that was skipped between" {
  expect places(Pass { ..pass_on("A", "bsbss"), skipped: [2] }) == ["A1", "A2 A3 A4"]
  expect places(Pass { ..pass_on("A", "bd", from: :high), skipped: [0, 3] })
    == ["A3 A4 A5", "A2 A3"]
}

test "only as many calls as are extra run on to each end, and never to a stay that's been removed" {
  pattern = Pattern { rows: 1, columns: 9, gaps: Set.of([stay("A1")]) }
  (from, listed) = each(
    (End.low, "A2 A3, A2 A3 A4, A3 A4 A5, A4 A5 A6, A5 A6 A7 A8 A9, A6 A7 A8 A9"),
    (End.high, "A6 A7 A8 A9, A5 A6 A7 A8 A9, A4 A5 A6, A3 A4 A5, A2 A3 A4, A2 A3"),
  )
  pass = Pass { ..pass_on("A", "bbbbbb", from: from), skipped: [0, 1, 6, 7, 8] }
  expect strays_in(pattern, pass).map(it => names(it.near)).join(", ") == listed
  expect strays_in_open(pattern, pass).map(it => names(it.near)).join(", ") == listed
}

test "a row that's short, or open and not yet over, runs on to neither end" {
  pass = Pass { ..pass_on("A", "bb"), skipped: [0, 4] }
  expect places(pass) == ["A2 A3", "A3 A4"]
  expect strays_in_open(Pattern { rows: 1, columns: 5 }, pass).map(it => names(it.near))
    == ["A2", "A3"]
}

test "a call whose own stay has been removed keeps its neighbors, and runs back to the end too" {
  pattern = Pattern { rows: 1, columns: 5, gaps: Set.of([stay("A3")]) }
  pass = Pass { ..pass_on("A", "bsss"), skipped: [0, 1], removed: [2] }
  expect strays_in(pattern, pass).map(it => names(it.near)) == ["A1 A2 A4"]
}

test "a row's end comes after its last stay in reach" {
  pass = Pass { ..pass_on("A", "sbb"), skipped: [1] }
  strays = strays_in_open(Pattern { rows: 1, columns: 3 }, pass)
  expect strays.map(it => "{names(it.near)}, {it.is_past_end}") == ["A1 A2 A3, false", "A3, true"]
}

test "a stay that couldn't be reached takes up a call, and isn't a bad one" {
  expect places(pass_on("A", "0b0s")) == ["A2 A3"]
}

// Where a pass's bad calls may be, once these stays of its row of five have been removed.
fn places_without(initials: Str, gone: Str) -> List<Text> {
  gaps = gone.words().list().map(name => stay(name))
  pass = Pass { ..pass_on("A", initials), removed: gaps.map(it => it.column) }
  strays_in(Pattern { rows: 1, columns: 5, gaps: Set.of(gaps) }, pass).map(it => names(it.near))
}

test places_without {
  "sbss", "A5"         => ["A2 A3"]
  "sbss", "A3"         => ["A2"]
  "sbs", "A3"          => ["A2 A4"]
  "sbss", "A2 A3"      => ["A1 A4"]
  "bssssd", "A1 A4 A5" => ["A2", "A3"]
}
