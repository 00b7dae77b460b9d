// What's proved of the sheet as a whole, from the calls that were heard to the lines that it has.
import ./call { Call }
import ./logbook { was_called, was_confirmed_from }
import ./pattern { Row, Side, Stay }
import ./plate { Plate }
import ./sheet_notices { not_placed_notice, out_of_reach_notice }
import ./sheet_warning { is_half_done, is_settled, warning_lines }
import ./sounding { Sounding }
import ./survey { Survey }
import ./work_list { Item, describes, work_items }

// The stay has no result, and is marked from both sides.
spec fn is_untestable(sounding: Sounding, stay: Stay) -> Bool {
  sounding.log.verdict(stay) is none and every side: Side { sounding.out_of_reach.has(stay, side) }
}

// The item has all that the plate's own record says of this stay.
spec fn is_about(item: Item, plate: Plate, stay: Stay) -> Bool {
  describes(item, plate, stay, is_untestable(plate.sounding, stay))
}

// From the calls to the sheet: no stay that ever sounded bad is left off it, or looks better there.
pub proof fn sheet_has_bad_stay(plate: Plate, stay: Stay, call: Call) {
  require call != :sound and was_called(plate.sounding.log, stay, call)
  claim if Survey(plate.sounding) returns survey and work_items(plate, survey) returns items {
    any item in items {
      is_about(item, plate, stay) and (item.call == some(call) or item.call == some(Call.broken))
    }
  }
}

// A stay that has a note is on the work list, whatever its result.
pub proof fn sheet_has_noted_stay(plate: Plate, stay: Stay) {
  require plate.sounding.log.pattern.has(stay) and not plate.note(stay).is_blank()
  claim if Survey(plate.sounding) returns survey and work_items(plate, survey) returns items {
    any item in items { is_about(item, plate, stay) }
  }
}

// Someone who reads only the top of the sheet learns of each kind of bad call on the work list.
pub proof fn totals_show_bad_call(plate: Plate, call: Call) {
  require call != :sound
  claim if Survey(plate.sounding) returns survey and work_items(plate, survey) returns items {
    if any item in items { item.call == some(call) } {
      survey.count(call) > 0
        or (survey.strays.size > 0 and not_placed_notice(survey.strays) is not none)
    }
  }
}

// The sheet looks complete just when no row is open, every row's latest count was right unless it
// can't be tapped at all, neither side is half done, and no stay is still to tap.
pub proof fn sheet_owns_up(plate: Plate) {
  spec log = plate.sounding.log
  claim if Survey(plate.sounding) returns survey
      and warning_lines(plate.sounding, survey) returns lines {
    lines.is_empty()
      == (not plate.sounding.is_mid_row()
        and not is_half_done(plate.sounding)
        and (every row in 0..log.pattern.rows {
          is_settled(plate.sounding, row, log.row_state(row))
        })
        and every stay: Stay {
          if log.pattern.has(stay) {
            log.verdict(stay) is not none or is_untestable(plate.sounding, stay)
          }
        })
  }
}

spec fn lists_as_out_of_reach(items: [Item], stay: Stay) -> Bool {
  any item in items {
    item.place == stay.name()
      and item.call is none
      and item.evidence == "Out of reach from both sides"
  }
}

// Whether or not the test is complete, such a stay is on the work list and brings up the notice.
pub proof fn sheet_has_untestable_stay(plate: Plate, stay: Stay) {
  require plate.sounding.log.pattern.has(stay) and is_untestable(plate.sounding, stay)
  claim if Survey(plate.sounding) returns survey and work_items(plate, survey) returns items {
    lists_as_out_of_reach(items, stay)
  }

  claim if Survey(plate.sounding) returns survey and out_of_reach_notice(survey) returns notice {
    notice is not none
  }

  prove if Survey(plate.sounding) returns survey {
    any verdict in survey.verdicts { verdict.stay == stay and survey.is_left_untested(verdict) }
  }
}

// Nobody signs for a plate with a stay that was never tested, unless the sheet says so.
pub proof fn sheet_accounts_for_stay(plate: Plate, stay: Stay) {
  require plate.sounding.log.pattern.has(stay) and plate.sounding.log.verdict(stay) is none
  claim if Survey(plate.sounding) returns survey
      and warning_lines(plate.sounding, survey) returns lines
      and work_items(plate, survey) returns items {
    if lines.is_empty() { lists_as_out_of_reach(items, stay) }
  }

  sheet_owns_up(plate)
  if is_untestable(plate.sounding, stay) { sheet_has_untestable_stay(plate, stay) }
}

// Even one call in an open row counts.
spec fn was_tapped_from(plate: Plate, side: Side) -> Bool {
  (any pass in plate.sounding.log.passes { pass.side == side })
    or (plate.sounding.is_mid_row() and plate.sounding.pass.side == side)
}

// Nobody signs for both sides of a plate while a row that's in reach is missing from either.
pub proof fn sheet_owns_up_to_each_side(plate: Plate, row: Row, side: Side) {
  require was_tapped_from(plate, :inside) and was_tapped_from(plate, :outside)
  require plate.sounding.can_tap(row, side)
  claim if Survey(plate.sounding) returns survey
      and warning_lines(plate.sounding, survey) returns lines {
    if lines.is_empty() { was_confirmed_from(plate.sounding.log, row, side) }
  }
}
