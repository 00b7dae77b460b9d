import ./helpers { full_plate_after, marking, play, stay, this_visit }
import ./logbook { Retest }
import ./pattern { Side }
import ./sheet_notices { out_of_reach_notice }

fn items(plate: Plate) -> List<Item> { work_items(plate, Survey(plate.sounding)) }

fn headings(plate: Plate) -> List<Text> {
  items(plate).map(item => {
    cluster = item.cluster.map(number => " in cluster {number}") else ""
    "{item.number}. {item.place}: {item.call?.name else "no result"}{cluster}"
  })
}

expect headings(full_plate_after(each("", "ssss.ssss.ssss."))).is_empty()

test "a bad stay is listed whether or not it's in a cluster" {
  expect headings(full_plate_after("dssb.ssss.sdbs.")) == [
    "1. C3: broken in cluster 1",
    "2. C2: doubtful in cluster 1",
    "3. A4: broken",
    "4. A1: doubtful",
  ]
}

test "a stay's line has every test and retest, each with its round and side" {
  var plate = full_plate_after("ssss.")
  plate.sounding.begin_round(:outside)
  play(edit plate.sounding, "sssb.")
  plate.sounding.begin_round(:inside)
  play(edit plate.sounding, "dsss.")
  for name in ["A1", "A4", "A1"] {
    plate.sounding.retest(Retest { stay: stay(name), side: :outside, call: :sound }, this_visit)
  }

  expect headings(plate) == ["1. A1: broken"]
  expect items(plate)[0].evidence.lines() == [
    "Round 1, inside: sound",
    "Round 2, outside: broken",
    "Round 3, inside: doubtful",
    "Retest, outside: sound",
    "Retest, outside: sound",
  ]
}

test "a retest alone puts a stay on the list" {
  var plate = full_plate_after("")
  plate.sounding.retest(Retest { stay: stay("C3"), side: :inside, call: :broken }, this_visit)
  expect headings(plate) == ["1. C3: broken"]
  expect items(plate)[0].evidence == "Retest, inside: broken"
  expect items(plate)[0].directions == "stay 2 from the front"
}

test "calls that aren't placed follow the suspects, and stays with only a note come last" {
  var plate = full_plate_after("ssds.sbssd.")
  plate.sounding.go_on()
  play(edit plate.sounding, "b")
  for (name, note) in [("A1", " Weeping "), ("A2", "  "), ("A3", "Wasted"), ("C4", "Hidden")] {
    plate.set_note(stay(name), note)
  }

  expect headings(plate) == [
    "1. A3: doubtful",
    "2. B3 or B4: broken",
    "3. B1: doubtful",
    "4. C1: broken",
    "5. A1: sound",
    "6. C4: no result",
  ]
  expect items(plate).map(item => item.note) == ["Wasted", "", "", "", "Weeping", "Hidden"]
}

test "if a row isn't ended, the next row's broken stay isn't said to be close by the far end" {
  // The inspector went along row A and back along row B, and B1 is the one that's broken.
  listed = items(full_plate_after("sssssssb."))
  expect listed.map(item => "{item.place}, {item.directions}")
    == ["A4, or close by, or in the next row tapped"]
}

// This acts out the slip, and knows nothing of how the stays are worked out.
test "however far a row runs on, the sheet leads to the stay that's really broken" {
  route = "A1 A2 A3 A4 B4 B3 B2 B1".split(' ').list()
  (presses, broken, ending) = (each(5..=8), each(0..8), each("", "."))
  if broken >= presses { return }
  plate = full_plate_after("s".repeat(broken) + "b" + "s".repeat(presses - broken - 1) + ending)

  is_in_next_row = route[broken].starts_with("B")
  expect items(plate)[0].directions.contains("next row") == is_in_next_row
  expect is_in_next_row or Survey(plate.sounding).strays[0].near.has(stay(route[broken]))
}

test "a stay that couldn't be tested is listed once, in reading order among those with notes" {
  var plate = full_plate_after("ssss.")
  plate.sounding.mark(marking("A4 B4", Side.all))
  plate.sounding.mark(marking("C2", Side.all))
  plate.sounding.mark(marking("C3", [:inside]))
  for name in ["A4", "C1", "C2"] { plate.set_note(stay(name), "Behind the arch") }

  expect headings(plate)
    == ["1. A4: sound", "2. B4: no result", "3. C1: no result", "4. C2: no result"]
  line = "Out of reach from both sides"
  expect items(plate).map(it => it.evidence) == ["Round 1, inside: sound", line, "", line]

  plate.sounding.mark(marking("C2", [:outside], is_marked: false))
  expect out_of_reach_notice(Survey(plate.sounding))
    == "Out of reach: 1 stay has no result. See the work list."
}
