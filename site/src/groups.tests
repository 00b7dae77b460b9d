import ./helpers { names, stay }

fn grouped(suspects: Str, is_staggered: Bool = false) -> List<Text> {
  pattern = Pattern { rows: 6, columns: 6, is_staggered }
  neighbor_groups(pattern, suspects.words().list().map(stay)).map(group => names(group))
}

expect grouped("").is_empty()
expect grouped("A1 A3 C1") == ["A1", "A3", "C1"]

test "the two arms of a V are one group" {
  expect grouped("A1 A5 B2 B4 C3 F6") == ["A1 B2 C3 B4 A5", "F6"]
}

test "the end of a row isn't next to the start of the one below" {
  expect grouped("A6 B1") == ["A6", "B1"]
}

test "a stagger takes away one diagonal" {
  expect grouped("A1 B2 D4 E5", is_staggered: true) == ["A1", "B2", "D4 E5"]
}
