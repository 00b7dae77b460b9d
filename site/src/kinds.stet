// The plates of a firebox, each with a typical pattern to start from.
import json { Json }
import ./pattern { ColumnCount, End, Pattern, RowCount, Stay }

// `low_edge` is the edge beside column 1, which is on the left of someone inside the firebox.
pub table Kind | label: Str | low_edge: Str | high_edge: Str | rows: RowCount
    | columns: ColumnCount {
  left_side  | "Left side"    | "back"           | "front"          | 10 | 18
  right_side | "Right side"   | "front"          | "back"           | 10 | 18
  door       | "Door plate"   | "engine’s right" | "engine’s left"  | 11 | 13
  throat     | "Throat plate" | "engine’s left"  | "engine’s right" | 5  | 12
  other      | "Other plate"  | "datum end"      | "far end"        | 6  | 10
}

Kind is Json

pub fn Kind.edge(self, end: End) -> Text {
  if end == :low { @low_edge } else { @high_edge }
}

// The grate slopes down toward the front, which cuts off a side plate's lower back corner.
fn is_under_grate(grid: Pattern, row: Int, from_back: Int) -> Bool {
  depth = row - (grid.rows - 1 - grid.rows / 3)
  from_back < depth * (grid.columns / (2 * max(grid.rows / 3, 1)))
}

fn is_in_firehole(grid: Pattern, stay: Stay) -> Bool {
  across = F64(2 * stay.column + 1 - grid.columns) / F64(grid.columns) / 0.4
  down = F64(2 * (stay.row - grid.rows * 3 / 5)) / F64(grid.rows) / 0.32
  min(grid.rows, grid.columns) >= 5 and across * across + down * down <= 1.0
}

// How many stays a row lacks at each end, where the top corners are rounded.
fn shoulder(grid: Pattern, row: Int) -> Int { min(grid.rows, grid.columns) / 5 - row }

fn Kind.lacks(self, grid: Pattern, stay: Stay) -> Bool {
  from_high_end = grid.columns - 1 - stay.column
  from_edge = min(stay.column, from_high_end)
  match self {
    :left_side => is_under_grate(grid, stay.row, stay.column)
    :right_side => is_under_grate(grid, stay.row, from_high_end)
    :door => is_in_firehole(grid, stay) or from_edge < shoulder(grid, stay.row)
    :throat => from_edge < min(stay.row / 2, grid.columns / 5)
    :other => false
  }
}

pub fn Kind.pattern(self, rows: RowCount, columns: ColumnCount) -> Pattern {
  grid = Pattern { rows, columns }
  Pattern { rows, columns, gaps: Set.of(grid.stays().filter(stay => @lacks(grid, stay))) }
}
