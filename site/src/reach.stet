// The stays that the hammer can't get at, behind the frames or the brick arch.
import json { Json }
import ./pattern { Column, Pattern, Row, Side, Stay }

// The stays that are marked from each side.
pub data OutOfReach is Json { inside: Set<Stay> = Set(), outside: Set<Stay> = Set() }

// Marks or clears the block that has these two opposite corners.
pub data Marking { sides: List<Side>, corner: Stay, opposite: Stay, is_marked: Bool }

pub fn OutOfReach.has(self, stay: Stay, side: Side) -> Bool {
  if side == :inside { @inside.has(stay) } else { @outside.has(stay) }
}

pub fn OutOfReach.has_from_both(self, stay: Stay) -> Bool {
  claim result == every side: Side { @has(stay, side) }

  @inside.has(stay) and @outside.has(stay)
}

pub fn OutOfReach.has_row(self, pattern: Pattern, row: Row, side: Side) -> Bool {
  claim result == every stay: Stay {
    if stay.row == row and pattern.has(stay) { @has(stay, side) }
  }

  pattern.stays_in(row).all(stay => @has(stay, side))
}

pub fn OutOfReach.columns_in(self, pattern: Pattern, row: Row, side: Side) -> List<Column> {
  claim every column: Column {
    result.has(column) == (pattern.has(Stay { row, column }) and @has(Stay { row, column }, side))
  }

  pattern.stays_in(row).filter(stay => @has(stay, side)).map(stay => stay.column)
}

pub fn OutOfReach.within(self, pattern: Pattern) -> OutOfReach {
  stays = pattern.stays()
  OutOfReach {
    inside: Set.of(stays.filter(stay => @inside.has(stay))),
    outside: Set.of(stays.filter(stay => @outside.has(stay))),
  }
}

pub fn OutOfReach.set(edit self, stays: [Stay], from: Side, is_marked: Bool) {
  claim every stay: Stay {
    every side: Side {
      @has(stay, side)
        == if side == from and stays.has(stay) { is_marked } else { old @has(stay, side) }
    }
  }

  edit marked = if from == :inside { @inside } else { @outside }
  for stay in stays {
    if is_marked { marked.add(stay) } else { _ = marked.swap_remove(stay) }
  }
}

// A corner may be at a gap, but not outside the grid.
pub fn Marking.fits(self, pattern: Pattern) -> Bool {
  pattern.fits(@corner) and pattern.fits(@opposite)
}

spec fn is_between(at: Int, one: Int, other: Int) -> Bool {
  one <= at <= other or other <= at <= one
}

// Every stay in the block has changed from the chosen sides, and nothing else has.
pub spec fn is_marked_by(
  marking: Marking,
  pattern: Pattern,
  was: OutOfReach,
  now: OutOfReach,
) -> Bool {
  every stay: Stay {
    every side: Side {
      is_chosen = marking.sides.has(side)
        and pattern.has(stay)
        and is_between(stay.row, marking.corner.row, marking.opposite.row)
        and is_between(stay.column, marking.corner.column, marking.opposite.column)
      now.has(stay, side) == if is_chosen { marking.is_marked } else { was.has(stay, side) }
    }
  }
}

pub fn OutOfReach.change(edit self, pattern: Pattern, marking: Marking) {
  claim is_marked_by(marking, pattern, old self, self)

  (a, b) = (marking.corner, marking.opposite)
  block = pattern.stays().filter(stay => {
    min(a.row, b.row) <= stay.row <= max(a.row, b.row)
      and min(a.column, b.column) <= stay.column <= max(a.column, b.column)
  })

  for side in marking.sides { @set(block, side, marking.is_marked) }
}
