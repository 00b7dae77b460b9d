import ./helpers { names, stay }

fn neighbors(pattern: Pattern, name: Str) -> Text {
  names(pattern.stays().filter(other => pattern.are_neighbors(stay(name), other)))
}

test "a gap is skipped, and the stays beyond it keep their numbers" {
  pattern = Pattern { rows: 2, columns: 4, gaps: Set.of([stay("B2")]) }
  expect names(pattern.stays()) == "A1 A2 A3 A4 B1 B3 B4"
  expect names(pattern.stays_from(1, :low)) == "B1 B3 B4"
  expect names(pattern.stays_from(1, :high)) == "B4 B3 B1"
}

test "a staggered row leans the other way from outside" {
  pattern = Pattern { rows: 2, columns: 3, is_staggered: true }
  expect pattern.stays().map(it => pattern.across(it, :inside)) == [0, 2, 4, 1, 3, 5]
  expect pattern.stays().map(it => pattern.across(it, :outside)) == [5, 3, 1, 4, 2, 0]
}

test "a stay has eight neighbors in a square pattern, and six in a staggered one" {
  square = Pattern { rows: 5, columns: 5 }
  staggered = Pattern { ..square, is_staggered: true }
  expect neighbors(square, "C3") == "B2 B3 B4 C2 C4 D2 D3 D4"
  expect neighbors(square, "A5") == "A4 B4 B5"
  expect neighbors(staggered, "C3") == "B2 B3 C2 C4 D2 D3"
  expect neighbors(staggered, "B3") == "A3 A4 B2 B4 C3 C4"
}

test "no two stays of the largest plate share a name" {
  all = Pattern { rows: 26, columns: 60 }.stays().map(it => it.name())
  expect Set.of(all).size == 1560
  expect all.last() == "Z60"
}
