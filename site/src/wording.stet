// Phrases that the screens and the report share.
import ./kinds { Kind }
import ./logbook { Reading }
import ./pattern { End, Pattern, Row, Side, Stay, row_letter }
import ./reach { OutOfReach }
import ./strays { Stray }

pub fn count_against(calls: Int, stays: Int) -> Text {
  "{calls.with_noun("call", "calls")} for {stays.with_noun("stay", "stays")}"
}

pub fn source_of(reading: Reading) -> Text {
  occasion = if reading.round is some(round) { "Round {round}" } else { "Retest" }
  "{occasion}, {reading.side.name}"
}

// How to find a stay by counting along its row, which comes out the same from either side.
pub fn whereabouts(pattern: Pattern, kind: Kind, stay: Stay, from: End) -> Text {
  position = pattern.stays_from(stay.row, from).find(stay) else panic("the stay is on the plate")
  "stay {position + 1} from the {kind.edge(from)}"
}

pub fn reach_of(out_of_reach: OutOfReach, stay: Stay) -> Text? {
  if out_of_reach.has_from_both(stay) { return "Out of reach from both sides" }
  side = try Side.all.first_where(side => out_of_reach.has(stay, side))
  "Out of reach from {side.name}"
}

pub fn stray_place(stray: Stray) -> Text {
  names = stray.near.map(stay => stay.name())
  if names.size <= 2 { names.join(" or ") } else { "{names[0]} to {names[names.size - 1]}" }
}

// This follows a stray's place, wherever that's given.
pub fn or_next_row(stray: Stray) -> Text {
  if stray.is_past_end { ", or in the next row tapped" } else { "" }
}

// Why a dialog can't do its job yet. `job` is such as "move".
pub fn still_open(row: Row, job: Str) -> Text {
  "Row {row_letter(row)} is still open. End it, or take its calls back, and then {job}."
}

// Why a dialog can't use a name that was typed. `subject` is such as "A corner".
pub fn off_the_grid(subject: Str, pattern: Pattern) -> Text {
  last = Stay { row: pattern.rows - 1, column: pattern.columns - 1 }
  "{subject} has to be on the grid, from A1 to {last.name()}."
}
