import ./helpers { full_plate_after }

fn notice(keys: Str) -> Text {
  not_placed_notice(Survey(full_plate_after(keys).sounding).strays) else ""
}

test notice {
  "sbds.sss." => ""
  "bb."       => "Not placed: 2 broken calls. See the work list."
  "sd"        => "Not placed: 1 doubtful call. See the work list."
  "bbbb.ddb." => "Not placed: 1 broken call and 2 doubtful calls. See the work list."
}
