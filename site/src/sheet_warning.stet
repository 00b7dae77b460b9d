// The lines that follow "This test isn't complete" on the sheet.
import ./logbook { RowState, was_confirmed_from }
import ./pattern { Row, Side, Stay, row_letter }
import ./sounding { Sounding }
import ./survey { Survey, Verdict }
import ./wording { count_against }

// The sheet has no warning if there are none.
pub fn warning_lines(sounding: Sounding, survey: Survey) -> List<Text> {
  claim result.is_empty()
    == (are_rows_finished(sounding, survey)
      and not is_half_done(sounding)
      and every verdict in survey.verdicts { not is_still_to_tap(survey, verdict) })
  claim every row, state in survey.rows {
    if state is :unconfirmed(_, _) { names_unconfirmed(result, row) }
  }

  var lines = unfinished_rows(sounding, survey)
  lines.append(unfinished_sides(sounding))
  names = still_to_tap(survey).map(stay => stay.name())
  if not names.is_empty() { lines.push("Still to tap: {names.join(", ")}.") }
  lines
}

// A line for each row that's unconfirmed or open, and then one for those that haven't been tapped.
fn unfinished_rows(sounding: Sounding, survey: Survey) -> List<Text> {
  claim result.is_empty() == are_rows_finished(sounding, survey)
  claim every row, state in survey.rows {
    if state is :unconfirmed(_, _) { names_unconfirmed(result, row) }
  }

  open_row = if sounding.is_mid_row() { some(sounding.pass.row) } else { none }
  var lines = List<Text>(), untapped = List<Text>()
  for row, state in survey.rows {
    invariant every above in 0..row {
      if survey.rows[above] is :unconfirmed(_, _) { names_unconfirmed(lines, above) }
    }

    invariant (lines.is_empty() and untapped.is_empty()) == every above in 0..row {
      open_row != some(above) and is_settled(sounding, above, survey.rows[above])
    }

    letter = row_letter(row)
    if state is :unconfirmed(calls, stays) {
      lines.push("Row {letter} is unconfirmed, with {count_against(calls, stays)}.")
    }

    if open_row == some(row) {
      pass = sounding.pass
      count = count_against(pass.calls.size, pass.route(survey.pattern).size)
      lines.push("Row {letter} is still open, with {count}.")
    } else if state == :untapped
        and (sounding.can_tap(row, :inside) or sounding.can_tap(row, :outside)) {
      untapped.push(letter)
    }
  }

  if not untapped.is_empty() { lines.push("Rows not tapped: {untapped.join(", ")}.") }
  lines
}

spec fn are_rows_finished(sounding: Sounding, survey: Survey) -> Bool {
  has_open_row = sounding.is_mid_row() and sounding.pass.row < survey.rows.size
  not has_open_row and every row, state in survey.rows { is_settled(sounding, row, state) }
}

// The row is confirmed, or it hasn't been tapped and can't be.
pub spec fn is_settled(sounding: Sounding, row: Int, state: RowState) -> Bool {
  state == :confirmed
    or (state == :untapped and every side: Side { not sounding.can_tap(row, side) })
}

spec fn names_unconfirmed(lines: [Text], row: Row) -> Bool {
  any line in lines { line.starts_with("Row {row_letter(row)} is unconfirmed") }
}

// A line for each side that lacks rows, once rows have been ended from both.
fn unfinished_sides(sounding: Sounding) -> List<Text> {
  claim result.is_empty() == not is_half_done(sounding)

  log = sounding.log
  if not Side.all.all(side => log.passes.any(pass => pass.side == side)) { return [] }
  Side.all.filter_map(side => {
    letters = log.unconfirmed_from(side).filter(row => sounding.can_tap(row, side)).map(row_letter)
    if letters.is_empty() { return none }
    "Not confirmed from {side.name}: {letters.join(", ")}."
  })
}

// Rows have been ended from both sides, and one of them has a row in reach that isn't confirmed.
pub spec fn is_half_done(sounding: Sounding) -> Bool {
  (every side: Side {
    any pass in sounding.log.passes { pass.side == side }
  })
    and any side: Side {
      any row in 0..sounding.log.pattern.rows {
        sounding.can_tap(row, side) and not was_confirmed_from(sounding.log, row, side)
      }
    }
}

fn still_to_tap(survey: Survey) -> List<Stay> {
  claim every stay: Stay {
    result.has(stay) == any verdict in survey.verdicts {
      verdict.stay == stay and is_still_to_tap(survey, verdict)
    }
  }

  survey.verdicts.filter(verdict => is_still_to_tap(survey, verdict)).map(verdict => verdict.stay)
}

// A confirmed row left this stay without a result, and it could be tapped from one side.
fn is_still_to_tap(survey: Survey, verdict: Verdict) -> Bool {
  verdict.call is none
    and survey.rows[verdict.stay.row] == :confirmed
    and not survey.out_of_reach.has_from_both(verdict.stay)
}
