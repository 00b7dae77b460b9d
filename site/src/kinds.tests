fn picture(pattern: Pattern) -> List<Text> {
  List.filled_by(pattern.rows, row => {
    List
      .filled_by(pattern.columns, column => if pattern.has(Stay { row, column }) {
        "o"
      } else {
        "."
      })
      .join("")
  })
}

test "both side plates are cut away at the back" {
  expect picture(Kind.left_side.pattern(3, 4)) == ["oooo", "oooo", "..oo"]
  expect picture(Kind.right_side.pattern(3, 4)) == ["oooo", "oooo", "oo.."]
  expect Kind.left_side.edge(:low) == "back" and Kind.right_side.edge(:high) == "back"
}

test "from inside, the engine's left is on your left at the throat, and your right at the door" {
  expect End.all.map(end => Kind.throat.edge(end)) == ["engine’s left", "engine’s right"]
  expect End.all.map(end => Kind.door.edge(end)) == ["engine’s right", "engine’s left"]
}

test "a door plate has shoulders and a firehole" {
  rows = picture(Kind.door.pattern(11, 13))
  expect rows[0] == "..ooooooooo.." and rows[4] == "ooooooooooooo" and rows[6] == "oooo.....oooo"
}

test "no size leaves a row without stays" (kind: Kind, rows: RowCount, columns: ColumnCount) {
  expect picture(kind.pattern(rows, columns)).all(row => row.has('o'))
}
