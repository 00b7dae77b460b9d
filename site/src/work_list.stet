// The lines of the report: what the inspector has to judge, and which rows aren't finished.
import fields
import ./call { Call }
import ./logbook { Logbook, Reading, RowState, was_called, was_confirmed_from }
import ./pattern { Row, Side, Stay, row_letter }
import ./plate { Plate }
import ./sounding { Sounding }
import ./strays { Stray }
import ./survey { Verdict, Survey }
import ./wording { count_against, or_next_row, source_of, stray_place, whereabouts }

pub data Item {
  number: Int = 0,
  place: Text,
  directions: Text,
  call: Call?,
  cluster: Int? = none,
  evidence: Text,
  note: Text = "",
}

pub Item is fields.Fields

spec fn written(reading: Reading) -> Text {
  match reading.round {
    some(round) => "Round {round}, {reading.side.name}: {reading.call.name}"
    none => "Retest, {reading.side.name}: {reading.call.name}"
  }
}

// The stay has no result, and is marked from both sides.
spec fn is_untestable(sounding: Sounding, stay: Stay) -> Bool {
  sounding.log.verdict(stay) is none and every side: Side { sounding.out_of_reach.has(stay, side) }
}

// The item names this stay, and has its note and a line for each of its tests, or why it has none.
spec fn is_about(item: Item, plate: Plate, stay: Stay) -> Bool {
  item.place == stay.name()
    and item.note == plate.note(stay).trim()
    and item.evidence
      == if is_untestable(plate.sounding, stay) {
        "Out of reach from both sides"
      } else {
        plate.sounding.log.readings(stay).map(written).join("\n")
      }
}

fn stay_item(plate: Plate, stay: Stay, call: Call?, cluster: Int?) -> Item {
  claim is_about(result, plate, stay)
  claim result.call == call and result.cluster == cluster

  log = plate.sounding.log
  readings = log.readings(stay)
  is_in_low_half = stay.column * 2 < log.pattern.columns
  Item {
    place: stay.name(),
    directions: whereabouts(
      log.pattern,
      plate.kind,
      stay,
      if is_in_low_half { :low } else { :high },
    ),
    call,
    cluster,
    evidence: if readings.is_empty() and plate.sounding.out_of_reach.has_from_both(stay) {
      "Out of reach from both sides"
    } else {
      readings.map(it => "{source_of(it)}: {it.call.name}").join("\n")
    },
    note: plate.note(stay).trim(),
  }
}

fn stray_item(stray: Stray) -> Item {
  Item {
    place: stray_place(stray),
    directions: "or close by{or_next_row(stray)}",
    call: stray.call,
    evidence: "Round {stray.round}: call {stray.position + 1} of an unconfirmed count",
  }
}

fn is_left_untested(survey: Survey, verdict: Verdict) -> Bool {
  verdict.call is none and survey.out_of_reach.has_from_both(verdict.stay)
}

fn is_noted(plate: Plate, verdict: Verdict) -> Bool {
  verdict.call is none | some(:sound) and not plate.note(verdict.stay).is_blank()
}

fn other_items(plate: Plate, survey: Survey) -> List<Item> {
  claim every item in result { item.call is none | some(:sound) }
  claim every verdict in survey.verdicts {
    if is_noted(plate, verdict) or is_left_untested(survey, verdict) {
      any item in result {
        is_about(item, plate, verdict.stay) and item.call == verdict.call
      }
    }
  }

  survey.verdicts
    .filter(verdict => is_noted(plate, verdict) or is_left_untested(survey, verdict))
    .map(verdict => stay_item(plate, verdict.stay, verdict.call, none))
}

// The suspects, then the bad calls that aren't placed, and then any other stay that has a note or
// couldn't be tested.
pub fn work_items(plate: Plate, survey: Survey) -> List<Item> {
  spec bad_count = survey.suspects.size + survey.strays.size
  claim result.size >= bad_count
  claim every at, suspect in survey.suspects {
    is_about(result[at], plate, suspect.stay)
      and result[at].call == some(suspect.call)
      and result[at].cluster == suspect.cluster
  }

  claim every at, stray in survey.strays {
    item = result[survey.suspects.size + at]
    item.place == stray_place(stray) and item.call == some(stray.call)
  }

  claim every at in bad_count..result.size { result[at].call is none | some(:sound) }
  claim every verdict in survey.verdicts {
    if verdict.call is none | some(:sound) and not plate.note(verdict.stay).is_blank() {
      any item in result { is_about(item, plate, verdict.stay) }
    }
  }

  claim every verdict in survey.verdicts {
    if is_left_untested(survey, verdict) {
      any item in result { is_about(item, plate, verdict.stay) and item.call is none }
    }
  }

  // The table tells its rows apart by these numbers.
  claim every at, item in result { item.number == at + 1 }

  var items = survey.suspects.map(it => stay_item(plate, it.stay, it.call, it.cluster))
  items.append(survey.strays.map(stray_item))
  items.append(other_items(plate, survey))
  for index in 0..items.size { items[index].number = index + 1 }
  items
}

pub fn not_placed_notice(strays: [Stray]) -> Text? {
  claim (result is none) == (every stray in strays { stray.call == :sound })

  var kinds = List<Text>()
  for call in [Call.broken, :doubtful] {
    count = strays.count(stray => stray.call == call)
    if count > 0 {
      kinds.push(count.with_noun("{call.name} call", "{call.name} calls"))
    }
  }

  if kinds.is_empty() { none } else { "Not placed: {kinds.join(" and ")}. See the work list." }
}

pub fn out_of_reach_notice(survey: Survey) -> Text? {
  claim (result is none)
    == (every verdict in survey.verdicts { not is_left_untested(survey, verdict) })

  count = survey.verdicts.count(verdict => is_left_untested(survey, verdict))
  if count == 0 { return none }
  "Out of reach: {count.with_noun("stay has", "stays have")} no result. See the work list."
}

// Rows have been ended from both sides, and one of them has a row in reach that isn't confirmed.
spec fn is_half_done(sounding: Sounding) -> Bool {
  (every side: Side {
    any pass in sounding.log.passes { pass.side == side }
  })
    and any side: Side {
      any row in 0..sounding.log.pattern.rows {
        sounding.can_tap(row, side) and not was_confirmed_from(sounding.log, row, side)
      }
    }
}

fn unfinished_sides(sounding: Sounding) -> List<Text> {
  claim result.is_empty() == not is_half_done(sounding)

  log = sounding.log
  if not Side.all.all(side => log.passes.any(pass => pass.side == side)) { return [] }
  Side.all.filter_map(side => {
    letters = log.unconfirmed_from(side).filter(row => sounding.can_tap(row, side)).map(row_letter)
    if letters.is_empty() { return none }
    "Not confirmed from {side.name}: {letters.join(", ")}."
  })
}

// The stays that a confirmed row left without a result, and that could be tapped from one side.
fn still_to_tap(survey: Survey) -> List<Stay> {
  claim every stay: Stay {
    result.has(stay)
      == any verdict in survey.verdicts { verdict.stay == stay and is_owed(survey, verdict) }
  }

  survey.verdicts.filter(verdict => is_owed(survey, verdict)).map(verdict => verdict.stay)
}

fn is_owed(survey: Survey, verdict: Verdict) -> Bool {
  verdict.call is none
    and survey.rows[verdict.stay.row] == :confirmed
    and not survey.out_of_reach.has_from_both(verdict.stay)
}

// The row is confirmed, or it hasn't been tapped and can't be.
spec fn is_settled(sounding: Sounding, row: Int, state: RowState) -> Bool {
  state == :confirmed
    or (state == :untapped and every side: Side { not sounding.can_tap(row, side) })
}

spec fn names_unconfirmed(lines: [Text], row: Row) -> Bool {
  any line in lines { line.starts_with("Row {row_letter(row)} is unconfirmed") }
}

pub fn unfinished_rows(plate: Plate, survey: Survey) -> List<Text> {
  spec has_open_row = plate.sounding.is_mid_row() and plate.sounding.pass.row < survey.rows.size
  claim result.is_empty()
    == (not has_open_row
      and not is_half_done(plate.sounding)
      and (every row, state in survey.rows { is_settled(plate.sounding, row, state) })
      and every verdict in survey.verdicts { not is_owed(survey, verdict) })
  claim every row, state in survey.rows {
    if state is :unconfirmed(_, _) { names_unconfirmed(result, row) }
  }

  open_row = if plate.sounding.is_mid_row() { some(plate.sounding.pass.row) } else { none }
  var lines = List<Text>(), untapped = List<Text>()
  for row, state in survey.rows {
    invariant every above in 0..row {
      if survey.rows[above] is :unconfirmed(_, _) { names_unconfirmed(lines, above) }
    }

    invariant (lines.is_empty() and untapped.is_empty()) == every above in 0..row {
      open_row != some(above) and is_settled(plate.sounding, above, survey.rows[above])
    }

    letter = row_letter(row)
    if state is :unconfirmed(calls, stays) {
      lines.push("Row {letter} is unconfirmed, with {count_against(calls, stays)}.")
    }

    if open_row == some(row) {
      pass = plate.sounding.pass
      count = count_against(pass.calls.size, pass.route(survey.pattern).size)
      lines.push("Row {letter} is still open, with {count}.")
    } else if state == :untapped
        and (plate.sounding.can_tap(row, :inside) or plate.sounding.can_tap(row, :outside)) {
      untapped.push(letter)
    }
  }

  if not untapped.is_empty() { lines.push("Rows not tapped: {untapped.join(", ")}.") }
  lines.append(unfinished_sides(plate.sounding))
  owed = still_to_tap(survey).map(stay => stay.name())
  if not owed.is_empty() { lines.push("Still to tap: {owed.join(", ")}.") }
  lines
}

// Both views are always drawn, so this says how much was really tapped from each side.
pub fn round_summaries(log: Logbook) -> List<Text> {
  sides = Map.of(log.passes, pass => (pass.round, pass.side))
  sides.map((round, side) => {
    alone = Logbook {
      pattern: copy log.pattern,
      passes: log.passes.filter(pass => pass.round == round),
    }

    confirmed = alone.row_states().count(state => state == :confirmed)
    "Round {round}, from {side.name}, confirmed {confirmed.with_noun("row", "rows")}."
  })
}

// From the calls to the sheet: no stay that ever sounded bad is left off it, or looks better there.
pub proof fn sheet_has_bad_stay(plate: Plate, stay: Stay, call: Call) {
  require call != :sound and was_called(plate.sounding.log, stay, call)
  claim if Survey(plate.sounding) returns survey and work_items(plate, survey) returns items {
    any item in items {
      is_about(item, plate, stay) and (item.call == some(call) or item.call == some(Call.broken))
    }
  }
}

// Someone who reads only the top of the sheet learns of each kind of bad call on the work list.
pub proof fn totals_show_bad_call(plate: Plate, call: Call) {
  require call != :sound
  claim if Survey(plate.sounding) returns survey and work_items(plate, survey) returns items {
    if any item in items { item.call == some(call) } {
      survey.count(call) > 0
        or (survey.strays.size > 0 and not_placed_notice(survey.strays) is not none)
    }
  }
}

// The sheet looks complete just when no row is open, every row's latest count was right unless it
// can't be tapped at all, neither side is half done, and no stay is still to tap.
pub proof fn sheet_owns_up(plate: Plate) {
  spec log = plate.sounding.log
  claim if Survey(plate.sounding) returns survey and unfinished_rows(plate, survey) returns lines {
    lines.is_empty()
      == (not plate.sounding.is_mid_row()
        and not is_half_done(plate.sounding)
        and (every row in 0..log.pattern.rows {
          is_settled(plate.sounding, row, log.row_state(row))
        })
        and every stay: Stay {
          if log.pattern.has(stay) {
            log.verdict(stay) is not none or is_untestable(plate.sounding, stay)
          }
        })
  }
}

spec fn lists_as_out_of_reach(items: [Item], stay: Stay) -> Bool {
  any item in items {
    item.place == stay.name()
      and item.call is none
      and item.evidence == "Out of reach from both sides"
  }
}

// Whether or not the test is complete, such a stay is on the work list and brings up the notice.
pub proof fn sheet_has_untestable_stay(plate: Plate, stay: Stay) {
  require plate.sounding.log.pattern.has(stay) and is_untestable(plate.sounding, stay)
  claim if Survey(plate.sounding) returns survey and work_items(plate, survey) returns items {
    lists_as_out_of_reach(items, stay)
  }

  claim if Survey(plate.sounding) returns survey and out_of_reach_notice(survey) returns notice {
    notice is not none
  }

  prove if Survey(plate.sounding) returns survey {
    any verdict in survey.verdicts { verdict.stay == stay and is_left_untested(survey, verdict) }
  }
}

// Nobody signs for a plate with a stay that was never tested, unless the sheet says so.
pub proof fn sheet_accounts_for_stay(plate: Plate, stay: Stay) {
  require plate.sounding.log.pattern.has(stay) and plate.sounding.log.verdict(stay) is none
  claim if Survey(plate.sounding) returns survey
      and unfinished_rows(plate, survey) returns lines
      and work_items(plate, survey) returns items {
    if lines.is_empty() { lists_as_out_of_reach(items, stay) }
  }

  sheet_owns_up(plate)
  if is_untestable(plate.sounding, stay) { sheet_has_untestable_stay(plate, stay) }
}

// Even one call in an open row counts.
spec fn was_tapped_from(plate: Plate, side: Side) -> Bool {
  (any pass in plate.sounding.log.passes { pass.side == side })
    or (plate.sounding.is_mid_row() and plate.sounding.pass.side == side)
}

// Nobody signs for both sides of a plate while a row that's in reach is missing from either.
pub proof fn sheet_owns_up_to_each_side(plate: Plate, row: Row, side: Side) {
  require was_tapped_from(plate, :inside) and was_tapped_from(plate, :outside)
  require plate.sounding.can_tap(row, side)
  claim if Survey(plate.sounding) returns survey and unfinished_rows(plate, survey) returns lines {
    if lines.is_empty() { was_confirmed_from(plate.sounding.log, row, side) }
  }
}
