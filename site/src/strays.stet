// A bad call in a miscounted row can't be pinned on one stay, but it mustn't be forgotten either.
// `surplus` is how many more calls a row has than stays in reach, and is negative if it's short.
import ./call { Call }
import ./logbook { Pass }
import ./pattern { End, Pattern, Row, Stay, max_columns }
import ./stray_specs {
  are_candidates, has_bad_calls, is_off_an_end, is_run_for, is_spanned, is_stray_of,
}

// The call at `position` in its pass. `near` has the stays of its row that it could belong to.
// One that came after the row's last stay may be from the next row, if nobody ended this one.
pub data Stray {
  round: Int,
  row: Row,
  position: Int,
  call: Call,
  near: List<Stay>,
  is_past_end: Bool,
}

// The bad calls in a pass that was ended with the wrong count.
pub fn strays_in(pattern: Pattern, pass: Pass) -> List<Stray> {
  claim if pass.surplus(pattern) == 0 {
    result.is_empty()
  } else {
    result.map(stray => some(stray.call))
      == pass.calls.filter(call => call is some(:doubtful | :broken))
  }

  claim if pass.surplus(pattern) != 0 {
    has_bad_calls(result, pattern, pass, pass.surplus(pattern))
  }

  claim every stray in result { is_stray_of(stray, pattern, pass, pass.surplus(pattern)) }

  surplus = pass.surplus(pattern)
  if surplus == 0 { [] } else { bad_calls(pattern, pass, surplus) }
}

// A row that's still open isn't short yet, so its calls are taken to be where they were counted.
pub fn strays_in_open(pattern: Pattern, pass: Pass) -> List<Stray> {
  claim result.map(stray => some(stray.call))
    == pass.calls.filter(call => call is some(:doubtful | :broken))
  spec surplus = max(pass.surplus(pattern), 0)
  claim has_bad_calls(result, pattern, pass, surplus)
  claim every stray in result { is_stray_of(stray, pattern, pass, surplus) }

  bad_calls(pattern, pass, max(pass.surplus(pattern), 0))
}

fn bad_calls(pattern: Pattern, pass: Pass, surplus: Int) -> List<Stray> {
  proved require pass.surplus(pattern) <= surplus
  claim has_bad_calls(result, pattern, pass, surplus)
  claim every stray in result { is_stray_of(stray, pattern, pass, surplus) }
  claim result.map(stray => some(stray.call))
    == pass.calls.filter(call => call is some(:doubtful | :broken))

  var strays = List<Stray>()
  route = pass.route(pattern)
  for position, heard in pass.calls {
    call = heard else continue
    if call == :sound { continue }
    near = run_for(pattern, pass, route, position, surplus)
    is_past_end = position >= route.size
    strays.push(Stray { round: pass.round, row: pass.row, position, call, near, is_past_end })
  }

  strays
}

// The stays that the call at `position` is listed with. The steps are those of README.md's rule.
fn run_for(
  pattern: Pattern,
  pass: Pass,
  route: [Stay],
  position: Size,
  surplus: Int,
) -> List<Stay> {
  proved require route == pass.route(pattern) and position < route.size + surplus
  claim is_run_for(result, pattern, pass, position, surplus)

  // Neither a bad count nor removing stays leaves the inspector with nowhere to look.
  claim result.is_empty() == pattern.stays_in(pass.row).is_empty()

  // The run has each stay in reach that the call could be for, and any stay between them. If the
  // row had none in reach, the call could be for any.
  stays = pattern.stays_in(pass.row)
  in_reach = candidates(route, position, surplus)
  counted = Run.over(in_reach) else return stays

  // The extra calls may all have come before the first stay in reach, or after the last.
  var extended = copy counted
  if position < surplus { extended.extend_to(pass.from) }
  if position >= route.size { extended.extend_to(pass.from.other()) }
  prove every stay in stays {
    extended.has(stay)
      == (counted.has(stay) or is_off_an_end(stay, pattern, pass, position, surplus))
  }

  // A removed stay is never listed. If all that the call was counted at have gone, the nearest on
  // either side is.
  nearest = counted.or_nearest(stays)
  prove every stay in stays {
    nearest.has(stay) == is_spanned(stay, pattern, pass.row, in_reach)
  }

  stays.filter(stay => extended.has(stay) or nearest.has(stay))
}

// The stays in reach that a call could be for, if the slips were all missed calls or all extra
// ones.
fn candidates(route: [Stay], position: Size, surplus: Int) -> List<Stay> {
  proved require position < route.size + surplus
  claim are_candidates(result, route, position, surplus)
  claim result.is_empty() == route.is_empty()

  first = max(position - max(surplus, 0), 0)
  end = min(position + max(-surplus, 0) + 1, route.size)
  route[first..end]
}

// The columns from `low` to `high`, whether or not each has a stay.
data Run { low: Int, high: Int }

fn Run.over(stays: [Stay]) -> Run? {
  columns = stays.map(stay => stay.column)
  Run { low: try columns.min(), high: try columns.max() }
}

fn Run.has(self, stay: Stay) -> Bool { @low <= stay.column <= @high }

fn Run.extend_to(edit self, end: End) {
  if end == :low { @low = 0 } else { @high = max_columns - 1 }
}

// This run if it has one of these stays, or else one that reaches the nearest on either side.
fn Run.or_nearest(self, stays: [Stay]) -> Run {
  if stays.any(stay => @has(stay)) { return self }
  Run {
    low: stays.last_where(stay => stay.column < @low)?.column else @low,
    high: stays.first_where(stay => stay.column > @high)?.column else @high,
  }
}
