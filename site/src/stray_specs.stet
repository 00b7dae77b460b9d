// README.md's rule for a call that isn't placed, as the claims in strays.stet state it, and the
// proof that it leads to the stay that was really bad. None of this runs.
import ./logbook { Pass }
import ./pattern { End, Pattern, Row, Stay }
import ./strays { Stray }

// Each bad call in this pass is among the strays.
pub spec fn has_bad_calls(strays: [Stray], pattern: Pattern, pass: Pass, surplus: Int) -> Bool {
  every position, call in pass.calls {
    call is none | some(:sound) or any stray in strays {
      stray.position == position and is_stray_of(stray, pattern, pass, surplus)
    }
  }
}

// The stray is one of this pass's bad calls, with just the stays that it could belong to.
pub spec fn is_stray_of(stray: Stray, pattern: Pattern, pass: Pass, surplus: Int) -> Bool {
  stray.round == pass.round
    and stray.row == pass.row
    and stray.call != :sound
    and pass.calls.get(stray.position) == some(some(stray.call))
    and stray.is_past_end == (stray.position >= pass.route(pattern).size)
    and is_run_for(stray.near, pattern, pass, stray.position, surplus)
}

pub spec fn is_run_for(
  near: [Stay],
  pattern: Pattern,
  pass: Pass,
  position: Int,
  surplus: Int,
) -> Bool {
  any counted: List<Stay> {
    are_candidates(counted, pass.route(pattern), position, surplus) and every stay: Stay {
      near.has(stay)
        == (is_spanned(stay, pattern, pass.row, counted)
          or is_off_an_end(stay, pattern, pass, position, surplus))
    }
  }
}

pub spec fn are_candidates(near: [Stay], route: [Stay], position: Int, surplus: Int) -> Bool {
  (every at, stay in route {
    if could_be_for(position, at, surplus) { near.has(stay) }
  })
    and every listed in near {
      any at, stay in route { stay == listed and could_be_for(position, at, surplus) }
    }
}

// Whether the call at `position` may be for the stay that the hammer meets `at`. If two calls were
// missed, it may be for its own place or for either of the next two. If two were doubled, it may be
// for either of the two before.
spec fn could_be_for(position: Int, at: Int, surplus: Int) -> Bool {
  0 <= at - position <= -surplus or 0 <= position - at <= surplus
}

// The stay is one of those that were counted, or lies between them. If the row has none such any
// more, it's the nearest on either side.
pub spec fn is_spanned(stay: Stay, pattern: Pattern, row: Row, counted: [Stay]) -> Bool {
  stays = pattern.stays_in(row)
  are_all_gone = every other in stays { not is_among(other, counted) }
  stay.row == row
    and pattern.has(stay)
    and if are_all_gone { is_beside(stay, counted, stays) } else { is_among(stay, counted) }
}

spec fn is_among(stay: Stay, counted: [Stay]) -> Bool {
  (any low in counted { low.column <= stay.column })
    and (any high in counted { high.column >= stay.column })
}

// None of `stays` comes between this one and those that were counted.
spec fn is_beside(stay: Stay, counted: [Stay], stays: [Stay]) -> Bool {
  any place in counted {
    every other in stays {
      not (stay.column < other.column < place.column or place.column < other.column < stay.column)
    }
  }
}

// With N calls too many, each of the first N may be for a stay before all those in reach, and each
// of the last N for one after them.
pub spec fn is_off_an_end(
  stay: Stay,
  pattern: Pattern,
  pass: Pass,
  position: Int,
  surplus: Int,
) -> Bool {
  route = pass.route(pattern)
  is_before = every met in route { along(stay, pass.from) < along(met, pass.from) }
  is_after = every met in route { along(stay, pass.from) > along(met, pass.from) }
  stay.row == pass.row
    and pattern.has(stay)
    and ((position < surplus and is_before) or (position >= route.size and is_after))
}

// How far along its row a stay is, for a hammer that begins at this end.
spec fn along(stay: Stay, from: End) -> Int {
  if from == :low { stay.column } else { -stay.column }
}

// `tapped` has the stay that each call was really for. The hammer never turned back, and missed no
// stay in reach. It may have tapped any that were skipped or have been added since, or some twice.
pub spec fn missed_none(tapped: [Stay], pattern: Pattern, pass: Pass) -> Bool {
  tapped.size == pass.calls.size
    and (every stay in tapped { stay.row == pass.row })
    and (every stay in pass.route(pattern) { tapped.has(stay) })
    and every later in 0..tapped.size {
      every earlier in 0..later {
        along(tapped[earlier], pass.from) <= along(tapped[later], pass.from)
      }
    }
}

pub proof fn names_tapped_stay(stray: Stray, pattern: Pattern, pass: Pass, tapped: [Stay]) {
  require missed_none(tapped, pattern, pass) and pass.surplus(pattern) > 0
  require is_stray_of(stray, pattern, pass, pass.surplus(pattern))
  claim if pattern.has(tapped[stray.position]) { stray.near.has(tapped[stray.position]) }

  route = pass.route(pattern)
  if stray.position < route.size { route_is_ahead(tapped, pattern, pass, stray.position) }
  if stray.position >= pass.surplus(pattern) {
    route_is_behind(tapped, pattern, pass, stray.position - pass.surplus(pattern))
  }
}

// Extra taps only hold the hammer back, so it's never past the stay that a call is counted at.
proof fn route_is_ahead(tapped: [Stay], pattern: Pattern, pass: Pass, at: Size) {
  spec route = pass.route(pattern)

  require missed_none(tapped, pattern, pass) and at < route.size <= tapped.size

  claim along(tapped[at], pass.from) <= along(route[at], pass.from)

  if at > 0 { route_is_ahead(tapped, pattern, pass, at - 1) }
}

// Nor is it held back by more than there are extra taps.
proof fn route_is_behind(tapped: [Stay], pattern: Pattern, pass: Pass, at: Size) {
  spec route = pass.route(pattern)

  require missed_none(tapped, pattern, pass) and at < route.size <= tapped.size

  claim along(route[at], pass.from) <= along(tapped[at + tapped.size - route.size], pass.from)

  if at + 1 < route.size { route_is_behind(tapped, pattern, pass, at + 1) }
}
