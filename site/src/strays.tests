import ./helpers { names, pass_on }

fn places(pass: Pass) -> List<Text> {
  strays_in(Pattern { rows: 1, columns: 5 }, pass).map(stray => names(stray.near))
}

expect places(pass_on("A", "ssbss")).is_empty()

test "in a short row, a call may belong further along" {
  expect places(pass_on("A", "bsd")) == ["A1 A2 A3", "A3 A4 A5"]
  expect places(pass_on("A", "bsss", from: :high)) == ["A4 A5"]
}

test "in a long row, a call may belong further back, but never off the plate" {
  expect places(pass_on("A", "bsdssb")) == ["A1", "A2 A3", "A5"]
}

test "in an open row, a call is where it was counted until the row runs over" {
  pattern = Pattern { rows: 1, columns: 3 }
  expect strays_in_open(pattern, pass_on("A", each("sb", "sbs"))).map(it => names(it.near))
    == ["A2"]
  expect strays_in_open(pattern, pass_on("A", "sbss")).map(it => names(it.near)) == ["A1 A2"]
}
