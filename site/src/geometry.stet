// Where things go in the drawing of a plate.
import ./groups { neighbor_groups }
import ./pattern { Pattern, Row, Side, Stay }

// The distance from one stay to the next.
pub const pitch = 40

pub data Point { x: Int, y: Int }

pub fn center(pattern: Pattern, stay: Stay, side: Side) -> Point {
  Point { x: pattern.across(stay, side) * pitch / 2, y: row_y(stay.row) }
}

pub fn row_y(row: Row) -> Int { row * pitch }

// The x of the rightmost place for a stay. The leftmost is at 0.
pub fn right_x(pattern: Pattern) -> Int { pattern.span() * pitch / 2 }

// An SVG path through these stays. Through just one, it's a dot as wide as its stroke.
pub fn path_through(pattern: Pattern, stays: [Stay], side: Side) -> Text {
  points = stays.map(stay => center(pattern, stay, side)).map(point => "{point.x} {point.y}")
  "M{points.join("L")}h0"
}

// Goes down the low ends of these stays' rows, and back up the high ends.
pub fn outline(pattern: Pattern, stays: [Stay], side: Side) -> Text {
  var low_ends = List<Stay>(), high_ends = List<Stay>()
  for row in 0..pattern.rows {
    in_row = stays.filter(stay => stay.row == row)
    low_ends.push(in_row.min_by(stay => stay.column) else continue)
    high_ends.push(in_row.max_by(stay => stay.column) else continue)
  }

  if low_ends.is_empty() { return "" }
  path_through(pattern, low_ends + high_ends.reversed(), side) + "Z"
}

// A large patch of gaps with stays on both sides of it is drawn as an opening, such as a firehole.
pub fn openings(pattern: Pattern) -> List<List<Stay>> {
  var enclosed = List<Stay>()
  for row in 0..pattern.rows {
    stays = pattern.stays_in(row)
    for at in 1..stays.size {
      for column in stays[at - 1].column + 1..stays[at].column {
        enclosed.push(Stay { row, column })
      }
    }
  }

  neighbor_groups(pattern, enclosed).filter(patch => patch.size >= 6)
}

// A line between each two neighbors among these stays.
pub fn links(pattern: Pattern, stays: [Stay], side: Side) -> Text {
  var path = ""
  for at, stay in stays {
    for other in stays[..at] {
      if pattern.are_neighbors(stay, other) { path += path_through(pattern, [other, stay], side) }
    }
  }

  path
}
