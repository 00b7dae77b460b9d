import ./pattern { ColumnCount, RowCount }

fn numbered_count(rows: Int, columns: Int) -> Int {
  pattern = Pattern { rows, columns }
  frame = Frame.for_sheet(pattern, :other)
  List.filled_by(columns, at => at + 1).count(number => frame.shows_number(pattern, number))
}

test numbered_count {
  18, 32 => 32
  26, 10 => 10
  26, 11 => 3
  1, 49  => 49
  1, 50  => 11
  26, 60 => 13
}

test "on the other screens, even the largest plate has the usual type and all its numbers" {
  pattern = Pattern { rows: 26, columns: 60 }
  frame = Frame(pattern, :door)
  expect frame == Frame {
    left: -90,
    top: -62,
    width: 2540,
    height: 1100,
    edge_size: 12,
    letter_size: 15,
    cluster_size: 13,
  }

  expect frame.shows_number(pattern, each(1..=60))
}

fn is_crowded(rows: RowCount, columns: ColumnCount) -> Bool {
  Frame.for_sheet(Pattern { rows, columns }, :other).is_crowded()
}

test is_crowded {
  10, 18 => false
  11, 13 => false
  18, 32 => true
  1, 60  => true
  26, 60 => true
}
