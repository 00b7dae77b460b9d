// A bad call in a miscounted row can't be pinned on one stay, but it mustn't be forgotten either.
import ./call { Call }
import ./logbook { Pass }
import ./pattern { Pattern, Row, Stay }

// The call at `position` in its pass. `near` has the stays that it could belong to.
pub data Stray { round: Int, row: Row, position: Int, call: Call, near: List<Stay> }

// If two calls were missed, a call may be for its own place or for either of the next two. If two
// were doubled, it may be for either of the two before.
fn candidates(route: [Stay], position: Size, call_count: Size) -> List<Stay> {
  claim every at, stay in route {
    if 0 <= at - position <= route.size - call_count
        or 0 <= position - at <= call_count - route.size {
      result.has(stay)
    }
  }

  surplus = call_count - route.size
  first = max(position - max(surplus, 0), 0)
  end = min(position + max(-surplus, 0) + 1, route.size)
  route[first..end].sorted_by(stay => stay.column)
}

// The bad calls in a pass that has, or is expected to have, `call_count` calls in all.
fn bad_calls(pattern: Pattern, pass: Pass, call_count: Size) -> List<Stray> {
  claim every stray in result { stray.row == pass.row }
  claim result.map(stray => stray.call) == pass.calls.filter(call => call != :sound)

  var strays = List<Stray>()
  route = pattern.route(pass.row, pass.from)
  for position, call in pass.calls {
    if call == :sound { continue }
    near = candidates(route, position, call_count)
    strays.push(Stray { round: pass.round, row: pass.row, position, call, near })
  }

  strays
}

// The bad calls in a pass that was ended with the wrong count.
pub fn strays_in(pattern: Pattern, pass: Pass) -> List<Stray> {
  claim if pass.surplus(pattern) == 0 {
    result.is_empty()
  } else {
    result.map(stray => stray.call) == pass.calls.filter(call => call != :sound)
  }

  if pass.surplus(pattern) == 0 { [] } else { bad_calls(pattern, pass, pass.calls.size) }
}

// A row that's still open isn't short yet, so its calls are taken to be where they were counted.
pub fn strays_in_open(pattern: Pattern, pass: Pass) -> List<Stray> {
  claim result.map(stray => stray.call) == pass.calls.filter(call => call != :sound)

  bad_calls(pattern, pass, max(pass.calls.size, pattern.stays_in(pass.row).size))
}
