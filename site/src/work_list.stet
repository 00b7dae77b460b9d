// The sheet's work list: a line for each thing that the inspector has to judge.
import fields
import ./call { Call }
import ./logbook { Reading }
import ./pattern { Stay }
import ./plate { Plate }
import ./strays { Stray }
import ./survey { Survey, Verdict }
import ./wording { or_next_row, reach_of, source_of, stray_place, whereabouts }

pub data Item {
  number: Int = 0,
  place: Text,
  directions: Text,
  call: Call?,
  cluster: Int? = none,
  evidence: Text,
  note: Text = "",
}

pub Item is fields.Fields

// The suspects, then the bad calls that aren't placed, and then any other stay that has a note or
// couldn't be tested.
pub fn work_items(plate: Plate, survey: Survey) -> List<Item> {
  spec bad_count = survey.suspects.size + survey.strays.size
  claim result.size >= bad_count
  claim every at, suspect in survey.suspects {
    describes(result[at], plate, suspect.stay, false)
      and result[at].call == some(suspect.call)
      and result[at].cluster == suspect.cluster
  }

  claim every at, stray in survey.strays {
    item = result[survey.suspects.size + at]
    item.place == stray_place(stray) and item.call == some(stray.call)
  }

  claim every at in bad_count..result.size { result[at].call is none | some(:sound) }
  claim every verdict in survey.verdicts {
    if verdict.call is none | some(:sound) and not plate.note(verdict.stay).is_blank() {
      any item in result {
        describes(item, plate, verdict.stay, survey.is_left_untested(verdict))
      }
    }
  }

  claim every verdict in survey.verdicts {
    if survey.is_left_untested(verdict) {
      any item in result {
        describes(item, plate, verdict.stay, true) and item.call is none
      }
    }
  }

  // The table tells its rows apart by these numbers.
  claim every at, item in result { item.number == at + 1 }

  var items = survey.suspects.map(it => stay_item(plate, it.stay, it.call, it.cluster))
  items.append(survey.strays.map(stray_item))
  items.append(other_items(plate, survey))
  for index in 0..items.size { items[index].number = index + 1 }
  items
}

fn stay_item(plate: Plate, stay: Stay, call: Call?, cluster: Int?) -> Item {
  claim describes(result, plate, stay, false)
  claim result.call == call and result.cluster == cluster

  log = plate.sounding.log
  is_in_low_half = stay.column * 2 < log.pattern.columns
  Item {
    place: stay.name(),
    directions: whereabouts(
      log.pattern,
      plate.kind,
      stay,
      if is_in_low_half { :low } else { :high },
    ),
    call,
    cluster,
    evidence: log.readings(stay).map(it => "{source_of(it)}: {it.call.name}").join("\n"),
    note: plate.note(stay).trim(),
  }
}

fn stray_item(stray: Stray) -> Item {
  Item {
    place: stray_place(stray),
    directions: "or close by{or_next_row(stray)}",
    call: stray.call,
    evidence: "Round {stray.round}: call {stray.position + 1} of an unconfirmed count",
  }
}

fn other_items(plate: Plate, survey: Survey) -> List<Item> {
  claim every item in result { item.call is none | some(:sound) }
  claim every verdict in survey.verdicts {
    if is_noted(plate, verdict) or survey.is_left_untested(verdict) {
      any item in result {
        describes(item, plate, verdict.stay, survey.is_left_untested(verdict))
          and item.call == verdict.call
      }
    }
  }

  survey.verdicts
    .filter(verdict => is_noted(plate, verdict) or survey.is_left_untested(verdict))
    .map(verdict => other_item(plate, survey, verdict))
}

fn is_noted(plate: Plate, verdict: Verdict) -> Bool {
  verdict.call is none | some(:sound) and not plate.note(verdict.stay).is_blank()
}

// A stay that was left untested has the reason in place of its tests.
fn other_item(plate: Plate, survey: Survey, verdict: Verdict) -> Item {
  claim describes(result, plate, verdict.stay, survey.is_left_untested(verdict))
  claim result.call == verdict.call

  var item = stay_item(plate, verdict.stay, verdict.call, none)
  if survey.is_left_untested(verdict) {
    item.evidence = reach_of(survey.out_of_reach, verdict.stay) else panic("the stay is marked")
  }

  item
}

// The item names this stay, and has its note and a line for each of its tests, or why it has none.
pub spec fn describes(item: Item, plate: Plate, stay: Stay, is_left_untested: Bool) -> Bool {
  item.place == stay.name()
    and item.note == plate.note(stay).trim()
    and item.evidence
      == if is_left_untested {
        "Out of reach from both sides"
      } else {
        plate.sounding.log.readings(stay).map(written).join("\n")
      }
}

spec fn written(reading: Reading) -> Text {
  match reading.round {
    some(round) => "Round {round}, {reading.side.name}: {reading.call.name}"
    none => "Retest, {reading.side.name}: {reading.call.name}"
  }
}
