import ./helpers { names, stay }
import ./kinds { Kind }

test "an outline follows a cut corner, on whichever side that appears" {
  pattern = Pattern { rows: 2, columns: 3, gaps: Set.of([stay("B1")]) }
  expect outline(pattern, pattern.stays(), :inside) == "M0 0L40 40L80 40L80 0h0Z"
  expect outline(pattern, pattern.stays(), :outside) == "M80 0L40 40L0 40L0 0h0Z"
  expect outline(pattern, [], :inside) == ""
}

test "a firehole is an opening, and a cut corner isn't" {
  expect openings(Kind.left_side.pattern(10, 18)).is_empty()
  holes = openings(Kind.door.pattern(11, 13))
  expect holes.map(hole => names(hole.sorted_by(it => (it.row, it.column))))
    == ["F5 F6 F7 F8 F9 G5 G6 G7 G8 G9 H5 H6 H7 H8 H9"]
}

test "only neighbors are linked" {
  stays = ["A1", "A2", "B3"].map(stay)
  expect links(Pattern { rows: 2, columns: 3 }, stays, :outside) == "M80 0L40 0h0M40 0L0 40h0"
}
