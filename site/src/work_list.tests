import ./helpers { full_plate_after, marking, play, stay, this_visit, warnings }
import ./logbook { Retest }

fn items(plate: Plate) -> List<Item> { work_items(plate, Survey(plate.sounding)) }

fn headings(plate: Plate) -> List<Text> {
  items(plate).map(item => {
    cluster = item.cluster.map(number => " in cluster {number}") else ""
    "{item.number}. {item.place}: {item.call?.name else "no result"}{cluster}"
  })
}

expect headings(full_plate_after(each("", "ssss.ssss.ssss."))).is_empty()

test "a bad stay is listed whether or not it's in a cluster" {
  expect headings(full_plate_after("dssb.ssss.sdbs.")) == [
    "1. C3: broken in cluster 1",
    "2. C2: doubtful in cluster 1",
    "3. A4: broken",
    "4. A1: doubtful",
  ]
}

test "a stay's line has every test and retest, each with its round and side" {
  var plate = full_plate_after("ssss.")
  plate.sounding.begin_round(:outside)
  play(edit plate.sounding, "sssb.")
  plate.sounding.begin_round(:inside)
  play(edit plate.sounding, "dsss.")
  for name in ["A1", "A4", "A1"] {
    plate.sounding.retest(Retest { stay: stay(name), side: :outside, call: :sound }, this_visit)
  }

  expect headings(plate) == ["1. A1: broken"]
  expect items(plate)[0].evidence.lines() == [
    "Round 1, inside: sound",
    "Round 2, outside: broken",
    "Round 3, inside: doubtful",
    "Retest, outside: sound",
    "Retest, outside: sound",
  ]
}

test "a retest alone puts a stay on the list" {
  var plate = full_plate_after("")
  plate.sounding.retest(Retest { stay: stay("C3"), side: :inside, call: :broken }, this_visit)
  expect headings(plate) == ["1. C3: broken"]
  expect items(plate)[0].evidence == "Retest, inside: broken"
  expect items(plate)[0].directions == "stay 2 from the front"
}

test "calls that aren't placed follow the suspects, and stays with only a note come last" {
  var plate = full_plate_after("ssds.sbssd.")
  plate.sounding.go_on()
  play(edit plate.sounding, "b")
  for (name, note) in [("A1", " Weeping "), ("A2", "  "), ("A3", "Wasted"), ("C4", "Hidden")] {
    plate.set_note(stay(name), note)
  }

  expect headings(plate) == [
    "1. A3: doubtful",
    "2. B3 or B4: broken",
    "3. B1: doubtful",
    "4. C1: broken",
    "5. A1: sound",
    "6. C4: no result",
  ]
  expect items(plate).map(item => item.note) == ["Wasted", "", "", "", "Weeping", "Hidden"]
}

fn warnings_after(keys: Str) -> List<Text> { warnings(full_plate_after(keys)) }

test warnings_after {
  ""                 => ["Rows not tapped: A, B, C."]
  "ssss.ssss.sss."   => ["Row C is unconfirmed, with 3 calls for 4 stays."]
  "ssss.ssss.sssss." => ["Row C is unconfirmed, with 5 calls for 4 stays."]
  "ssss.s"           => ["Row B is still open, with 1 call for 4 stays.", "Rows not tapped: C."]
  "ssss.ssss.ssss"   => ["Row C is still open, with 4 calls for 4 stays."]
  "ssss.ssss.sssss"  => ["Row C is still open, with 5 calls for 4 stays."]
  "ssss.ssss.ssss."  => []
}

fn notice(keys: Str) -> Text {
  not_placed_notice(Survey(full_plate_after(keys).sounding).strays) else ""
}

test notice {
  "sbds.sss." => ""
  "bb."       => "Not placed: 2 broken calls. See the work list."
  "sd"        => "Not placed: 1 doubtful call. See the work list."
  "bbbb.ddb." => "Not placed: 1 broken call and 2 doubtful calls. See the work list."
}

test "a miscounted row that's being tapped again is both unconfirmed and open" {
  var plate = full_plate_after("ssss.ssss.sssss.")
  plate.sounding.go_to(2, :low)
  play(edit plate.sounding, "ss")
  expect warnings(plate) == [
    "Row C is unconfirmed, with 5 calls for 4 stays.",
    "Row C is still open, with 2 calls for 4 stays.",
  ]
}

test "if a row isn't ended, the next row's broken stay isn't said to be close by the far end" {
  // The inspector went along row A and back along row B, and B1 is the one that's broken.
  listed = items(full_plate_after("sssssssb."))
  expect listed.map(item => "{item.place}, {item.directions}")
    == ["A4, or close by, or in the next row tapped"]
}

// This acts out the slip, and knows nothing of how the stays are worked out.
test "however far a row runs on, the sheet leads to the stay that's really broken" {
  route = "A1 A2 A3 A4 B4 B3 B2 B1".split(' ').list()
  (presses, broken, ending) = (each(5..=8), each(0..8), each("", "."))
  if broken >= presses { return }
  plate = full_plate_after("s".repeat(broken) + "b" + "s".repeat(presses - broken - 1) + ending)

  is_in_next_row = route[broken].starts_with("B")
  expect items(plate)[0].directions.contains("next row") == is_in_next_row
  expect is_in_next_row or Survey(plate.sounding).strays[0].near.has(stay(route[broken]))
}

test "a stay that couldn't be tested is listed once, in reading order among those with notes" {
  var plate = full_plate_after("ssss.")
  plate.sounding.mark(marking("A4 B4", Side.all))
  plate.sounding.mark(marking("C2", Side.all))
  plate.sounding.mark(marking("C3", [:inside]))
  for name in ["A4", "C1", "C2"] { plate.set_note(stay(name), "Behind the arch") }

  expect headings(plate)
    == ["1. A4: sound", "2. B4: no result", "3. C1: no result", "4. C2: no result"]
  line = "Out of reach from both sides"
  expect items(plate).map(it => it.evidence) == ["Round 1, inside: sound", line, "", line]

  plate.sounding.mark(marking("C2", [:outside], is_marked: false))
  expect out_of_reach_notice(Survey(plate.sounding))
    == "Out of reach: 1 stay has no result. See the work list."
}

test "stays still to tap are named last and in reading order, if their row is confirmed" {
  var plate = full_plate_after("ss0s.0ss0.")
  plate.sounding.begin_round(:outside)
  play(edit plate.sounding, "0s0s.")
  expect warnings(plate) == [
    "Rows not tapped: C.",
    "Not confirmed from inside: C.",
    "Not confirmed from outside: B, C.",
    "Still to tap: B1, B4.",
  ]
}

test "a miscounted row is still named when it's wholly out of reach" {
  var plate = full_plate_after("ssss.ssss.sss.")
  plate.sounding.mark(marking("C1 C4", Side.all))
  expect warnings(plate) == ["Row C is unconfirmed, with 3 calls for 4 stays."]
}

type Trip { is_new_round: Bool, side: Side, row: u8, is_right: Bool }

// The model just overwrites a row's entry for a side, each time that it's ended from there.
test "the warning ends with the rows that each side lacks, once both have been tapped" (
  trips: List<Trip>,
) {
  var plate = full_plate_after(""), side = Side.inside, is_right = Map<(Side, Int), Bool>()
  for trip in trips {
    if trip.is_new_round {
      side = trip.side
      plate.sounding.begin_round(side)
    }

    row = Int(trip.row % 3)
    plate.sounding.go_to(row, :low)
    play(edit plate.sounding, if trip.is_right { "ssss." } else { "sss." })
    is_right[(side, row)] = trip.is_right
    plate.sounding.retest(Retest { stay: stay("A1"), side: side.other(), call: :sound }, this_visit)

    var expected = List<Text>()
    for from in Side.all {
      lacking = [0, 1, 2].filter(it => is_right.get((from, it)) != true).map(it => "ABC"[it..=it])
      if not lacking.is_empty() {
        expected.push("Not confirmed from {from.name}: {lacking.join(", ")}.")
      }
    }

    if Side.all.any(from => not is_right.any((key, _) => key.0 == from)) { expected.clear() }
    lines = warnings(plate)
    expect lines == lines.filter(line => line.starts_with("Row")) + expected
  }
}
