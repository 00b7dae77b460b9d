import ./call { Call }
import ./logbook { Pass }
import ./pattern { End, Pattern, Side, Stay }
import ./plate { Details, Plate }
import ./reach { Marking }
import ./sheet_warning { warning_lines }
import ./sounding { Sounding, Visit }
import ./survey { Survey }

// The visit that `play` makes its entries in.
pub const this_visit = Visit { id: "this" }

// Reads a name such as "C7".
pub fn stay(name: Str) -> Stay {
  number = name[1..].to_int() else panic("a stay's name ends in a number")
  Stay { row: Int(name[0] - 'A'), column: number - 1 }
}

pub fn names(stays: [Stay]) -> Text { stays.map(it => it.name()).join(" ") }

table call_for(initial: Char) -> Call? {
  'b'  => :broken
  'd'  => :doubtful
  '0'  => none
  else => :sound
}

// Reads calls by their initials, as in "ssdb", with a 0 for "Can't reach".
pub fn calls(initials: Str) -> List<Call?> {
  var found = List<Call?>()
  for initial in initials.chars { found.push(call_for(initial)) }
  found
}

pub fn pass_on(letter: Str, initials: Str, from: End = :low) -> Pass {
  Pass { round: 1, side: :inside, row: stay("{letter}1").row, from, calls: calls(initials) }
}

// Plays calls by their initials, with a full stop for the end of a row.
pub fn play(edit sounding: Sounding, keys: Str) {
  for key in keys.chars {
    if key == '.' { sounding.end_row(this_visit) } else { sounding.hear(call_for(key)) }
  }
}

// Reads a block such as "B3 A1", or one stay's name.
pub fn marking(corners: Str, sides: List<Side>, is_marked: Bool = true) -> Marking {
  (first, second) = corners.cut(' ')
  Marking { sides, corner: stay(first), opposite: stay(second else first), is_marked }
}

// A left side with this pattern, once these keys have been played from inside.
pub fn sounded_plate(pattern: Pattern, keys: Str) -> Plate {
  var sounding = Sounding(pattern, :inside)
  play(edit sounding, keys)
  Plate { details: Details { name: "Test" }, kind: :left_side, begun: Clock.now(), sounding }
}

// Three rows of four stays. The cursor runs along row B from B4 to B1.
pub fn full_plate_after(keys: Str) -> Plate { sounded_plate(Pattern { rows: 3, columns: 4 }, keys) }

pub fn warnings(plate: Plate) -> List<Text> {
  warning_lines(plate.sounding, Survey(plate.sounding))
}
