import ./backup
import ./helpers { marking, names, play, sounded_plate, stay, this_visit, warnings }
import ./logbook { Retest }
import ./pattern { Pattern, Side }
import ./sounding { Sounding }
import ./survey { Survey }
import ./work_list { work_items }

// Two rows of four places, with gaps at A2 and B3.
fn gapped_plate_after(keys: Str) -> Plate {
  sounded_plate(Pattern { rows: 2, columns: 4, gaps: Set.of([stay("A2"), stay("B3")]) }, keys)
}

// Adds or removes each of these, and sees that the plate can still be saved and read.
fn mend_all(edit plate: Plate, places: Str) {
  for name in places.words() {
    expect plate.refusal(stay(name)) is none
    plate.mend(stay(name))
    expect backup.read(backup.write(plate)) == plate
  }
}

fn results(plate: Plate) -> Text {
  verdicts = Survey(plate.sounding).verdicts.filter(verdict => verdict.stay.row == 0)
  verdicts.map(verdict => "{verdict.stay.name()} {verdict.call?.name else "-"}").join(", ")
}

test "a refused change gives its reason, and changes nothing" {
  (keys, name, reason) = each(
    ("s", "B3", Refusal.open_row),
    ("sss", "A2", Refusal.open_row),
    ("sss.", "C1", Refusal.outside_grid),
    ("sss.", "A5", Refusal.outside_grid),
    ("sss.", "A1", Refusal.tested),
    ("sss.", "B4", Refusal.noted),
  )
  var plate = gapped_plate_after(keys)
  plate.set_note(stay("B4"), "Weeping")
  before = copy plate
  plate.mend(stay(name))
  expect before.refusal(stay(name)) == reason and plate == before
}

test "a row keeps its last stay, whatever is in the others" {
  var plate = gapped_plate_after("")
  plate.set_note(stay("A1"), " ")
  mend_all(edit plate, "A1 A3")
  expect plate.refusal(stay("A4")) == some(Refusal.only_stay)
  mend_all(edit plate, "A2 A4")
  expect names(plate.sounding.log.pattern.stays()) == "A2 B1 B2 B4"
}

test "a stay that's added to a confirmed row is still to tap, and the others keep their results" {
  var plate = gapped_plate_after("sbd.sss.")
  mend_all(edit plate, "A2")
  expect results(plate) == "A1 sound, A2 -, A3 broken, A4 doubtful"
  expect plate.sounding.stage == :finished and warnings(plate) == ["Still to tap: A2."]

  plate.sounding.begin_round(:outside)
  play(edit plate.sounding, "ssds.")
  expect results(plate) == "A1 sound, A2 doubtful, A3 broken, A4 doubtful"
}

test "a stay that couldn't be reached can be removed and added again, and no call moves" {
  var plate = gapped_plate_after("0bd.sss.")
  mend_all(edit plate, "A1")
  expect results(plate) == "A3 broken, A4 doubtful" and warnings(plate).is_empty()
  mend_all(edit plate, "A1")
  expect results(plate) == "A1 -, A3 broken, A4 doubtful"
  expect warnings(plate) == ["Still to tap: A1."]
  expect not plate.sounding.out_of_reach.has(stay("A1"), :inside)
}

test "a change that explains a miscount doesn't make it count right, until the row is tapped again" {
  (keys, name, count, near, tapped) = each(
    ("sbss.", "A2", "4 calls", "A1 to A3", "A1 sound, A2 broken, A3 sound, A4 sound"),
    ("sb.", "A3", "2 calls", "A4", "A1 sound, A4 broken"),
  )
  var plate = gapped_plate_after(keys)
  mend_all(edit plate, name)
  expect plate.sounding.stage == :miscounted
  expect Survey(plate.sounding).verdicts.all(verdict => verdict.call is none)
  expect warnings(plate)[0] == "Row A is unconfirmed, with {count} for 3 stays."
  expect work_items(plate, Survey(plate.sounding)).map(item => item.place) == [near]

  plate.sounding.go_to(0, :low)
  play(edit plate.sounding, keys)
  expect results(plate) == tapped and warnings(plate) == ["Rows not tapped: B."]
}

test "a change settles the latest row end or retest" {
  var plate = gapped_plate_after("sss.")
  if each(true, false) {
    plate.sounding.retest(Retest { stay: stay("A1"), side: :inside, call: :broken }, this_visit)
  }

  mend_all(edit plate, each("A2", "B3", "B4"))
  expect not plate.sounding.can_take_back(this_visit)
  expect not plate.sounding.can_take_back_retest(stay("A1"), this_visit)
}

test "a round is over once its last stay in reach is removed, and stays over when one is added" {
  var plate = gapped_plate_after("sss.")
  plate.sounding.mark(marking("B1 B2", Side.all))
  mend_all(edit plate, "B4")
  expect plate.sounding.stage == :finished and warnings(plate).is_empty()
  mend_all(edit plate, "B3")
  expect plate.sounding.stage == :finished and warnings(plate) == ["Rows not tapped: B."]
  plate.sounding.go_to(1, :high)
  expect plate.sounding.cursor() == stay("B3")
}
