// The lines of the report: what the inspector has to judge, and which rows aren't finished.
import fields
import ./call { Call }
import ./logbook { Logbook }
import ./pattern { Stay, row_letter }
import ./plate { Plate }
import ./strays { Stray }
import ./survey { Survey }
import ./wording { count_against, source_of, stray_place, whereabouts }

pub data Item {
  number: Int = 0,
  place: Text,
  directions: Text,
  call: Call?,
  cluster: Int? = none,
  evidence: Text,
  note: Text = "",
}

pub Item is fields.Fields

fn stay_item(plate: Plate, stay: Stay, call: Call?, cluster: Int?) -> Item {
  log = plate.sounding.log
  is_in_low_half = stay.column * 2 < log.pattern.columns
  Item {
    place: stay.name(),
    directions: whereabouts(
      log.pattern,
      plate.kind,
      stay,
      if is_in_low_half { :low } else { :high },
    ),
    call,
    cluster,
    evidence: log.readings(stay).map(it => "{source_of(it)}: {it.call.name}").join("\n"),
    note: plate.note(stay).trim(),
  }
}

fn stray_item(stray: Stray) -> Item {
  Item {
    place: stray_place(stray),
    directions: "or close by",
    call: stray.call,
    evidence: "Round {stray.round}: call {stray.position + 1} of an unconfirmed count",
  }
}

// The suspects, then the bad calls that aren't placed, and then any other stay that has a note.
pub fn work_items(plate: Plate, survey: Survey) -> List<Item> {
  var items = survey.suspects.map(it => stay_item(plate, it.stay, it.call, it.cluster))
  items.append(survey.strays.map(stray_item))
  for mark in survey.marks {
    if (mark.call else :sound) == :sound and not plate.note(mark.stay).is_blank() {
      items.push(stay_item(plate, mark.stay, mark.call, none))
    }
  }

  for index in 0..items.size { items[index].number = index + 1 }
  items
}

pub fn unfinished_rows(plate: Plate, survey: Survey) -> List<Text> {
  open_row = if plate.sounding.is_mid_row() { some(plate.sounding.pass.row) } else { none }
  var lines = List<Text>(), untapped = List<Text>()
  for row, state in survey.rows {
    (letter, stays) = (row_letter(row), survey.pattern.stays_in(row).size)
    if state is :unconfirmed(calls) {
      lines.push("Row {letter} is unconfirmed, with {count_against(calls, stays)}.")
    }

    if open_row == some(row) {
      lines.push(
        "Row {letter} is still open, with {count_against(plate.sounding.pass.calls.size, stays)}."
      )
    } else if state == :untapped {
      untapped.push(letter)
    }
  }

  if not untapped.is_empty() { lines.push("Rows not tapped: {untapped.join(", ")}.") }
  lines
}

// Both views are always drawn, so this says how much was really tapped from each side.
pub fn round_summaries(log: Logbook) -> List<Text> {
  sides = Map.of(log.passes, pass => (pass.round, pass.side))
  sides.map((round, side) => {
    alone = Logbook {
      pattern: copy log.pattern,
      passes: log.passes.filter(pass => pass.round == round),
    }

    confirmed = alone.row_states().count(state => state == :confirmed)
    "Round {round}, from {side.name}, confirmed {confirmed.with_noun("row", "rows")}."
  })
}
