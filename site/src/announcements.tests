import ./helpers { play, this_visit }
import ./pattern { Pattern, row_letter }

// What's said for a move that follows these keys, on two rows of two stays.
fn said(keys: Str, move: Move) -> Text {
  var before = Sounding(Pattern { rows: 2, columns: 2 }, :inside)
  play(edit before, keys)
  var after = copy before
  move.apply(edit after, this_visit)
  announcement(move, before, after, :left_side) else ""
}

test said {
  "ss", :take_back              => "Row Alpha. Next is stay 2 from the back."
  "sss", :take_back             => "End of row Alpha."
  "ss.", :take_back             => "End of row Alpha."
  "", :take_back                => ""
  "s.", :go_on                  => "Row Bravo, 2 stays, from the front."
  "ss.ss", :end_row             => "Count agrees. Round 1 is over."
  "ss.s", :end_row              => "Stop. Row Bravo is 1 short."
  "ss.", :begin_round(:outside) => "Row Alpha, 2 stays, from the front."
}

test "each row is spoken as a word that begins with its letter" {
  row = each(0..26)
  var sounding = Sounding(Pattern { rows: 26, columns: 1 }, :inside)
  sounding.go_to(row, :low)
  sounding.hear(:sound)
  expect spoken_place(sounding, :other).starts_with("End of row {row_letter(row)}")
}
