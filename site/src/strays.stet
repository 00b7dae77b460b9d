// A bad call in a miscounted row can't be pinned on one stay, but it mustn't be forgotten either.
import ./call { Call }
import ./logbook { Pass }
import ./pattern { End, Pattern, Row, Stay }

// The call at `position` in its pass. `near` has the stays of its row that it could belong to.
// One that came after the row's last stay may be from the next row, if nobody ended this one.
pub data Stray {
  round: Int,
  row: Row,
  position: Int,
  call: Call,
  near: List<Stay>,
  is_past_end: Bool,
}

// Whether the call at `position` may be for the stay that the hammer meets `at`. If two calls were
// missed, it may be for its own place or for either of the next two. If two were doubled, it may be
// for either of the two before.
spec fn could_be_for(position: Int, at: Int, surplus: Int) -> Bool {
  0 <= at - position <= -surplus or 0 <= position - at <= surplus
}

// The stray is one of this pass's bad calls, with just the stays that it could belong to.
pub spec fn is_stray_of(stray: Stray, pattern: Pattern, pass: Pass, surplus: Int) -> Bool {
  stray.round == pass.round
    and stray.row == pass.row
    and stray.call != :sound
    and pass.calls.get(stray.position) == some(some(stray.call))
    and stray.is_past_end == (stray.position >= pass.route(pattern).size)
    and any counted: List<Stay> {
      are_candidates(counted, pass.route(pattern), stray.position, surplus) and every stay: Stay {
        stray.near.has(stay)
          == (is_spanned(stay, pattern, pass.row, counted)
            or is_off_an_end(stay, pattern, pass, stray.position, surplus))
      }
    }
}

spec fn is_among(stay: Stay, counted: [Stay]) -> Bool {
  (any low in counted { low.column <= stay.column })
    and (any high in counted { high.column >= stay.column })
}

// None of `stays` comes between this one and those that were counted.
spec fn is_beside(stay: Stay, counted: [Stay], stays: [Stay]) -> Bool {
  any place in counted {
    every other in stays {
      not (stay.column < other.column < place.column or place.column < other.column < stay.column)
    }
  }
}

// The stay is one of those that were counted, or lies between them. If the row has none such any
// more, it's the nearest on either side.
spec fn is_spanned(stay: Stay, pattern: Pattern, row: Row, counted: [Stay]) -> Bool {
  stays = pattern.stays_in(row)
  are_all_gone = every other in stays { not is_among(other, counted) }
  stay.row == row
    and pattern.has(stay)
    and if are_all_gone { is_beside(stay, counted, stays) } else { is_among(stay, counted) }
}

// How far along its row a stay is, for a hammer that begins at this end.
spec fn along(stay: Stay, from: End) -> Int {
  if from == :low { stay.column } else { -stay.column }
}

// With N calls too many, each of the first N may be for a stay before all those in reach, and each
// of the last N for one after them.
spec fn is_off_an_end(
  stay: Stay,
  pattern: Pattern,
  pass: Pass,
  position: Int,
  surplus: Int,
) -> Bool {
  route = pass.route(pattern)
  is_before = every met in route { along(stay, pass.from) < along(met, pass.from) }
  is_after = every met in route { along(stay, pass.from) > along(met, pass.from) }
  stay.row == pass.row
    and pattern.has(stay)
    and ((position < surplus and is_before) or (position >= route.size and is_after))
}

spec fn are_candidates(near: [Stay], route: [Stay], position: Int, surplus: Int) -> Bool {
  (every at, stay in route {
    if could_be_for(position, at, surplus) { near.has(stay) }
  })
    and every listed in near {
      any at, stay in route { stay == listed and could_be_for(position, at, surplus) }
    }
}

// Each bad call in this pass is among the strays.
pub spec fn has_bad_calls(strays: [Stray], pattern: Pattern, pass: Pass, surplus: Int) -> Bool {
  every position, call in pass.calls {
    call is none | some(:sound) or any stray in strays {
      stray.position == position and is_stray_of(stray, pattern, pass, surplus)
    }
  }
}

fn candidates(route: [Stay], position: Size, call_count: Size) -> List<Stay> {
  proved require position < call_count
  claim are_candidates(result, route, position, call_count - route.size)

  // However bad the count is, the inspector is given somewhere to look.
  claim result.is_empty() == route.is_empty()

  surplus = call_count - route.size
  first = max(position - max(surplus, 0), 0)
  end = min(position + max(-surplus, 0) + 1, route.size)
  route[first..end]
}

// The inspector may have tapped a stay that the cursor skipped, which would explain an extra call.
fn with_skipped(pattern: Pattern, row: Row, counted: [Stay]) -> List<Stay> {
  claim every stay: Stay { result.has(stay) == is_spanned(stay, pattern, row, counted) }

  // Removing stays never leaves the inspector with nowhere to look.
  claim result.is_empty() == (counted.is_empty() or pattern.stays_in(row).is_empty())

  columns = counted.map(stay => stay.column)
  low = columns.min() else return []
  high = columns.max() else return []
  stays = pattern.stays_in(row)
  near = stays.filter(stay => low <= stay.column <= high)
  if not near.is_empty() { return near }

  // They've all been removed since, so the call was for one on either side.
  above = stays.find_where(stay => stay.column > high) else stays.size
  stays[max(above - 1, 0)..min(above + 1, stays.size)]
}

fn is_beyond(stay: Stay, route: [Stay], end: End) -> Bool {
  route.all(met => if end == :low { stay.column < met.column } else { stay.column > met.column })
}

// The extra calls may all have come before the first stay in reach, or after the last.
fn with_ends(
  pattern: Pattern,
  pass: Pass,
  near: [Stay],
  position: Size,
  surplus: Int,
) -> List<Stay> {
  claim every stay: Stay {
    result.has(stay)
      == ((stay.row == pass.row and pattern.has(stay) and near.has(stay))
        or is_off_an_end(stay, pattern, pass, position, surplus))
  }

  route = pass.route(pattern)
  pattern.stays_in(pass.row).filter(stay => {
    near.has(stay)
      or (position < surplus and is_beyond(stay, route, pass.from))
      or (position >= route.size and is_beyond(stay, route, pass.from.other()))
  })
}

// The bad calls in a pass that has, or is expected to have, `call_count` calls in all.
fn bad_calls(pattern: Pattern, pass: Pass, call_count: Size) -> List<Stray> {
  proved require pass.calls.size <= call_count
  spec surplus = call_count - pass.route(pattern).size
  claim has_bad_calls(result, pattern, pass, surplus)
  claim every stray in result { is_stray_of(stray, pattern, pass, surplus) }
  claim result.map(stray => some(stray.call))
    == pass.calls.filter(call => call is some(:doubtful | :broken))

  var strays = List<Stray>()
  route = pass.route(pattern)
  extra = call_count - route.size
  for position, heard in pass.calls {
    call = heard else continue
    if call == :sound { continue }
    var near = with_skipped(pattern, pass.row, candidates(route, position, call_count))
    is_past_end = position >= route.size
    if position < extra or is_past_end { near = with_ends(pattern, pass, near, position, extra) }
    strays.push(Stray { round: pass.round, row: pass.row, position, call, near, is_past_end })
  }

  strays
}

// The bad calls in a pass that was ended with the wrong count.
pub fn strays_in(pattern: Pattern, pass: Pass) -> List<Stray> {
  claim if pass.surplus(pattern) == 0 {
    result.is_empty()
  } else {
    result.map(stray => some(stray.call))
      == pass.calls.filter(call => call is some(:doubtful | :broken))
  }

  claim if pass.surplus(pattern) != 0 {
    has_bad_calls(result, pattern, pass, pass.surplus(pattern))
  }

  claim every stray in result { is_stray_of(stray, pattern, pass, pass.surplus(pattern)) }

  if pass.surplus(pattern) == 0 { [] } else { bad_calls(pattern, pass, pass.calls.size) }
}

// A row that's still open isn't short yet, so its calls are taken to be where they were counted.
pub fn strays_in_open(pattern: Pattern, pass: Pass) -> List<Stray> {
  claim result.map(stray => some(stray.call))
    == pass.calls.filter(call => call is some(:doubtful | :broken))
  spec surplus = max(pass.surplus(pattern), 0)
  claim has_bad_calls(result, pattern, pass, surplus)
  claim every stray in result { is_stray_of(stray, pattern, pass, surplus) }

  bad_calls(pattern, pass, max(pass.calls.size, pass.route(pattern).size))
}

// `tapped` has the stay that each call was really for. The hammer never turned back, and missed no
// stay in reach. It may have tapped any that were skipped or have been added since, or some twice.
pub spec fn missed_none(tapped: [Stay], pattern: Pattern, pass: Pass) -> Bool {
  tapped.size == pass.calls.size
    and (every stay in tapped { stay.row == pass.row })
    and (every stay in pass.route(pattern) { tapped.has(stay) })
    and every later in 0..tapped.size {
      every earlier in 0..later {
        along(tapped[earlier], pass.from) <= along(tapped[later], pass.from)
      }
    }
}

pub proof fn names_tapped_stay(stray: Stray, pattern: Pattern, pass: Pass, tapped: [Stay]) {
  require missed_none(tapped, pattern, pass) and pass.surplus(pattern) > 0
  require is_stray_of(stray, pattern, pass, pass.surplus(pattern))
  claim if pattern.has(tapped[stray.position]) { stray.near.has(tapped[stray.position]) }

  route = pass.route(pattern)
  if stray.position < route.size { route_is_ahead(tapped, pattern, pass, stray.position) }
  if stray.position >= pass.surplus(pattern) {
    route_is_behind(tapped, pattern, pass, stray.position - pass.surplus(pattern))
  }
}

// Extra taps only hold the hammer back, so it's never past the stay that a call is counted at.
proof fn route_is_ahead(tapped: [Stay], pattern: Pattern, pass: Pass, at: Size) {
  spec route = pass.route(pattern)

  require missed_none(tapped, pattern, pass) and at < route.size <= tapped.size

  claim along(tapped[at], pass.from) <= along(route[at], pass.from)

  if at > 0 { route_is_ahead(tapped, pattern, pass, at - 1) }
}

// Nor is it held back by more than there are extra taps.
proof fn route_is_behind(tapped: [Stay], pattern: Pattern, pass: Pass, at: Size) {
  spec route = pass.route(pattern)

  require missed_none(tapped, pattern, pass) and at < route.size <= tapped.size

  claim along(route[at], pass.from) <= along(tapped[at + tapped.size - route.size], pass.from)

  if at + 1 < route.size { route_is_behind(tapped, pattern, pass, at + 1) }
}
