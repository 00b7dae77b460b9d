import ./helpers { full_plate_after, marking, play, stay, this_visit, warnings }
import ./logbook { Retest }

fn warnings_after(keys: Str) -> List<Text> { warnings(full_plate_after(keys)) }

test warnings_after {
  ""                 => ["Rows not tapped: A, B, C."]
  "ssss.ssss.sss."   => ["Row C is unconfirmed, with 3 calls for 4 stays."]
  "ssss.ssss.sssss." => ["Row C is unconfirmed, with 5 calls for 4 stays."]
  "ssss.s"           => ["Row B is still open, with 1 call for 4 stays.", "Rows not tapped: C."]
  "ssss.ssss.ssss"   => ["Row C is still open, with 4 calls for 4 stays."]
  "ssss.ssss.sssss"  => ["Row C is still open, with 5 calls for 4 stays."]
  "ssss.ssss.ssss."  => []
}

test "a miscounted row that's being tapped again is both unconfirmed and open" {
  var plate = full_plate_after("ssss.ssss.sssss.")
  plate.sounding.go_to(2, :low)
  play(edit plate.sounding, "ss")
  expect warnings(plate) == [
    "Row C is unconfirmed, with 5 calls for 4 stays.",
    "Row C is still open, with 2 calls for 4 stays.",
  ]
}

test "stays still to tap are named last and in reading order, if their row is confirmed" {
  var plate = full_plate_after("ss0s.0ss0.")
  plate.sounding.begin_round(:outside)
  play(edit plate.sounding, "0s0s.")
  expect warnings(plate) == [
    "Rows not tapped: C.",
    "Not confirmed from inside: C.",
    "Not confirmed from outside: B, C.",
    "Still to tap: B1, B4.",
  ]
}

test "a miscounted row is still named when it's wholly out of reach" {
  var plate = full_plate_after("ssss.ssss.sss.")
  plate.sounding.mark(marking("C1 C4", Side.all))
  expect warnings(plate) == ["Row C is unconfirmed, with 3 calls for 4 stays."]
}

type Trip { is_new_round: Bool, side: Side, row: u8, is_right: Bool }

// The model just overwrites a row's entry for a side, each time that it's ended from there.
test "the warning ends with the rows that each side lacks, once both have been tapped" (
  trips: List<Trip>,
) {
  var plate = full_plate_after(""), side = Side.inside, is_right = Map<(Side, Int), Bool>()
  for trip in trips {
    if trip.is_new_round {
      side = trip.side
      plate.sounding.begin_round(side)
    }

    row = Int(trip.row % 3)
    plate.sounding.go_to(row, :low)
    play(edit plate.sounding, if trip.is_right { "ssss." } else { "sss." })
    is_right[(side, row)] = trip.is_right
    plate.sounding.retest(Retest { stay: stay("A1"), side: side.other(), call: :sound }, this_visit)

    var expected = List<Text>()
    for from in Side.all {
      lacking = [0, 1, 2].filter(it => is_right.get((from, it)) != true).map(it => "ABC"[it..=it])
      if not lacking.is_empty() {
        expected.push("Not confirmed from {from.name}: {lacking.join(", ")}.")
      }
    }

    if Side.all.any(from => not is_right.any((key, _) => key.0 == from)) { expected.clear() }
    lines = warnings(plate)
    expect lines == lines.filter(line => line.starts_with("Row")) + expected
  }
}
