// Where a plate's stays are, what they're called, and where each one appears from either side.
import json { Json }

// Each row has a letter of the alphabet.
pub const max_rows = 26
pub const max_columns = 60

pub type Row = Int where 0 <= it < max_rows
pub type Column = Int where 0 <= it < max_columns
pub type RowCount = Int where 1 <= it <= max_rows, "A plate has 1 to 26 rows."
pub type ColumnCount = Int where 1 <= it <= max_columns, "A plate has 1 to 60 columns."

// A stay's identity. Rows count from the top, and columns from the left as they're seen from inside
// the firebox. It has no side in it, so nothing that's recorded depends on the view.
pub data Stay is Json { row: Row, column: Column }

pub table Side | label: Str {
  inside       | "Inside"
  outside      | "Outside"
}

Side is Json

// An end of a row, known by its column numbers, since "left" changes with the side.
pub type End = low | high
End is Json

// A grid of stays, without those in `gaps`. If it's staggered, every second row is moved along by
// half a pitch.
pub data Pattern is Json {
  rows: RowCount,
  columns: ColumnCount,
  is_staggered: Bool = false,
  gaps: Set<Stay> = Set(),
}

pub fn row_letter(row: Row) -> Text { "{Char(u8(65 + row))}" }

pub fn Stay.name(self) -> Text { "{row_letter(@row)}{@column + 1}" }

// Finds a stay by a name that someone has typed.
pub fn named(stays: [Stay], typed: Str) -> Stay? {
  name = typed.trim().upper_ascii()
  stays.first_where(stay => stay.name() == name)
}

pub fn Side.other(self) -> Side {
  if self == :inside { :outside } else { :inside }
}

pub fn Side.left_end(self) -> End {
  if self == :inside { :low } else { :high }
}

pub fn End.other(self) -> End {
  claim result != self

  if self == :low { :high } else { :low }
}

// Whether this place is in the grid, with or without a stay.
pub fn Pattern.fits(self, place: Stay) -> Bool { place.row < @rows and place.column < @columns }

pub fn Pattern.has(self, stay: Stay) -> Bool {
  stay.row < @rows and stay.column < @columns and not @gaps.has(stay)
}

// The grid is the same, and just this place has gained or lost its stay.
pub spec fn is_toggled(place: Stay, was: Pattern, now: Pattern) -> Bool {
  identical(now, Pattern { ..was, gaps: now.gaps })
    and every stay: Stay { now.has(stay) == (was.has(stay) != (stay == place)) }
}

pub fn Pattern.toggle(edit self, place: Stay) {
  require @fits(place)
  claim is_toggled(place, old self, self)

  if @has(place) { @gaps.add(place) } else { _ = @gaps.swap_remove(place) }
}

pub fn Pattern.stays_in(self, row: Row) -> List<Stay> {
  claim every stay: Stay { result.has(stay) == (stay.row == row and @has(stay)) }
  claim every later in 0..result.size {
    every earlier in 0..later { result[earlier].column < result[later].column }
  }

  var stays = List<Stay>()
  for column in 0..@columns {
    stay = Stay { row, column }
    if @has(stay) { stays.push(stay) }
  }

  stays
}

pub spec fn has_no_repeats(stays: [Stay]) -> Bool {
  every later in 0..stays.size {
    every earlier in 0..later { stays[earlier] != stays[later] }
  }
}

// Every stay, in reading order.
pub fn Pattern.stays(self) -> List<Stay> {
  claim every stay: Stay { result.has(stay) == @has(stay) }
  claim has_no_repeats(result)

  var stays = List<Stay>()
  for row in 0..@rows { stays.append(@stays_in(row)) }
  stays
}

// Every place in the grid, whether or not it has a stay.
pub fn Pattern.places(self) -> List<Stay> { Pattern { rows: @rows, columns: @columns }.stays() }

// A row with no stays could never be confirmed, so the page takes no pattern that has one.
pub fn Pattern.empty_row(self) -> Row? {
  for row in 0..@rows {
    if @stays_in(row).is_empty() { return row }
  }

  none
}

// All of a row's stays from one end, in reach or not, as directions count them. The hammer's order
// is `Pass.route`.
pub fn Pattern.stays_from(self, row: Row, from: End) -> List<Stay> {
  claim result.size == @stays_in(row).size
  claim every at in 1..result.size {
    (result[at - 1].column < result[at].column) == (from == :low)
  }

  claim every stay: Stay { result.has(stay) == (stay.row == row and @has(stay)) }

  if from == :low { @stays_in(row) } else { @stays_in(row).reversed() }
}

// The distance between the outermost places for a stay, in half pitches.
pub fn Pattern.span(self) -> Int {
  2 * (@columns - 1) + (if @is_staggered and @rows > 1 { 1 } else { 0 })
}

// How far from the left a stay appears to someone on `side`, in half pitches.
pub fn Pattern.across(self, stay: Stay, side: Side) -> Int {
  claim if @has(stay) { 0 <= result <= @span() }

  from_inside = 2 * stay.column + (if @is_staggered { stay.row % 2 } else { 0 })
  if side == :inside { from_inside } else { @span() - from_inside }
}

// A stay has up to eight neighbors in a square pattern, and six in a staggered one.
pub fn Pattern.are_neighbors(self, a: Stay, b: Stay) -> Bool {
  // Rows B, D and so on are the ones that a stagger moves toward the high end.
  spec along = b.column - a.column
  claim result == match (a.row - b.row).abs() {
    0 => along.abs() == 1
    1 if @is_staggered => along == 0 or along == (if a.row % 2 == 1 { 1 } else { -1 })
    1 => along.abs() <= 1
    else => false
  }

  a != b and (a.row - b.row).abs() <= 1 and (@across(a, :inside) - @across(b, :inside)).abs() <= 2
}

pub proof fn views_match(pattern: Pattern, a: Stay, b: Stay, side: Side) {
  // A stay is as far from the left in one view as it is from the right in the other.
  claim pattern.across(a, side) == pattern.span() - pattern.across(a, side.other())

  // Mirror images could both be the wrong way round. The numbers rise to the right only from
  // inside, and the end that's called the left one is the one that's drawn there.
  claim if a.row == b.row and a.column < b.column {
    is_to_the_left = pattern.across(a, side) < pattern.across(b, side)
    is_to_the_left == (side == :inside) and is_to_the_left == (side.left_end() == :low)
  }

  // Neither view puts a stay where another one is, so nobody is sent to the wrong stay.
  claim if a.row == b.row and pattern.across(a, side) == pattern.across(b, side) { a == b }
  claim pattern.are_neighbors(a, b) == pattern.are_neighbors(b, a)
}

// Notes are kept by name, and a name is all that the work list gives to go by.
pub proof fn names_differ(a: Stay, b: Stay) { claim (a.name() == b.name()) == (a == b) }
