// The lines that follow "This test isn't complete" on the sheet.
import ./logbook { RowState, was_confirmed_from }
import ./pattern { Row, Side, Stay, row_letter }
import ./plate { Plate }
import ./sounding { Sounding }
import ./survey { Survey, Verdict }
import ./wording { count_against }

// Rows have been ended from both sides, and one of them has a row in reach that isn't confirmed.
pub spec fn is_half_done(sounding: Sounding) -> Bool {
  (every side: Side {
    any pass in sounding.log.passes { pass.side == side }
  })
    and any side: Side {
      any row in 0..sounding.log.pattern.rows {
        sounding.can_tap(row, side) and not was_confirmed_from(sounding.log, row, side)
      }
    }
}

fn unfinished_sides(sounding: Sounding) -> List<Text> {
  claim result.is_empty() == not is_half_done(sounding)

  log = sounding.log
  if not Side.all.all(side => log.passes.any(pass => pass.side == side)) { return [] }
  Side.all.filter_map(side => {
    letters = log.unconfirmed_from(side).filter(row => sounding.can_tap(row, side)).map(row_letter)
    if letters.is_empty() { return none }
    "Not confirmed from {side.name}: {letters.join(", ")}."
  })
}

// The stays that a confirmed row left without a result, and that could be tapped from one side.
fn still_to_tap(survey: Survey) -> List<Stay> {
  claim every stay: Stay {
    result.has(stay)
      == any verdict in survey.verdicts { verdict.stay == stay and is_owed(survey, verdict) }
  }

  survey.verdicts.filter(verdict => is_owed(survey, verdict)).map(verdict => verdict.stay)
}

fn is_owed(survey: Survey, verdict: Verdict) -> Bool {
  verdict.call is none
    and survey.rows[verdict.stay.row] == :confirmed
    and not survey.out_of_reach.has_from_both(verdict.stay)
}

// The row is confirmed, or it hasn't been tapped and can't be.
pub spec fn is_settled(sounding: Sounding, row: Int, state: RowState) -> Bool {
  state == :confirmed
    or (state == :untapped and every side: Side { not sounding.can_tap(row, side) })
}

spec fn names_unconfirmed(lines: [Text], row: Row) -> Bool {
  any line in lines { line.starts_with("Row {row_letter(row)} is unconfirmed") }
}

pub fn unfinished_rows(plate: Plate, survey: Survey) -> List<Text> {
  spec has_open_row = plate.sounding.is_mid_row() and plate.sounding.pass.row < survey.rows.size
  claim result.is_empty()
    == (not has_open_row
      and not is_half_done(plate.sounding)
      and (every row, state in survey.rows { is_settled(plate.sounding, row, state) })
      and every verdict in survey.verdicts { not is_owed(survey, verdict) })
  claim every row, state in survey.rows {
    if state is :unconfirmed(_, _) { names_unconfirmed(result, row) }
  }

  open_row = if plate.sounding.is_mid_row() { some(plate.sounding.pass.row) } else { none }
  var lines = List<Text>(), untapped = List<Text>()
  for row, state in survey.rows {
    invariant every above in 0..row {
      if survey.rows[above] is :unconfirmed(_, _) { names_unconfirmed(lines, above) }
    }

    invariant (lines.is_empty() and untapped.is_empty()) == every above in 0..row {
      open_row != some(above) and is_settled(plate.sounding, above, survey.rows[above])
    }

    letter = row_letter(row)
    if state is :unconfirmed(calls, stays) {
      lines.push("Row {letter} is unconfirmed, with {count_against(calls, stays)}.")
    }

    if open_row == some(row) {
      pass = plate.sounding.pass
      count = count_against(pass.calls.size, pass.route(survey.pattern).size)
      lines.push("Row {letter} is still open, with {count}.")
    } else if state == :untapped
        and (plate.sounding.can_tap(row, :inside) or plate.sounding.can_tap(row, :outside)) {
      untapped.push(letter)
    }
  }

  if not untapped.is_empty() { lines.push("Rows not tapped: {untapped.join(", ")}.") }
  lines.append(unfinished_sides(plate.sounding))
  owed = still_to_tap(survey).map(stay => stay.name())
  if not owed.is_empty() { lines.push("Still to tap: {owed.join(", ")}.") }
  lines
}
