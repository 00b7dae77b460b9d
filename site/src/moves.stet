// What the assistant can do while a plate is being sounded.
import ./call { Call }
import ./logbook { Logbook, Pass }
import ./pattern { End, Row, Side }
import ./reach { Marking, is_marked_by }
import ./sounding { Sounding, Visit, has_gone_on, has_kept_place, has_turned, is_starting }

// To hear none is to be told "Can't reach".
pub type Move =
  | hear(Call?)
  | end_row
  | take_back
  | go_on
  | go_to(Row, End)
  | begin_round(Side)
  | mark(Marking)

// Every call of every pass so far, in the order that they were heard.
spec fn calls_heard(sounding: Sounding) -> [Call?] {
  ended = sounding.log.passes.flat_map(pass => pass.calls)
  if sounding.stage == :tapping { ended + sounding.pass.calls } else { ended }
}

// When a move has anything to do.
spec fn is_allowed(move: Move, sounding: Sounding, visit: Visit) -> Bool {
  match move {
    :hear(_) => sounding.stage == :tapping
    :end_row => sounding.is_mid_row()
    :take_back =>
      sounding.is_mid_row() or (sounding.fresh == :row_end and sounding.made_in == some(visit))
    :go_on => sounding.stage == :miscounted
    :go_to(row, _) => not sounding.is_mid_row() and sounding.can_tap(row, sounding.pass.side)
    :begin_round(_) => not sounding.is_mid_row()
    :mark(marking) => not sounding.is_mid_row() and marking.fits(sounding.log.pattern)
  }
}

spec fn is_made(move: Move, was: Sounding, now: Sounding) -> Bool {
  is_in_same_row = now.stage == :tapping and now.pass == Pass { ..was.pass, calls: now.pass.calls }
  has_same_passes = now.log.passes == was.log.passes
  match move {
    :hear(call) => has_same_passes and is_in_same_row and now.pass.calls == was.pass.calls + [call]
    :end_row => now.log.passes == was.log.passes + [was.pass]
      and if was.pass.calls.size == was.pass.route(was.log.pattern).size {
        has_turned(was.pass, now)
      } else {
        now.stage == :miscounted
      }
    :take_back if was.is_mid_row() => has_same_passes
      and is_in_same_row
      and now.pass.calls == was.pass.calls[..was.pass.calls.size - 1]
    :take_back => now.stage == :tapping and now.log.passes + [now.pass] == was.log.passes
    :go_on => has_same_passes and has_turned(was.pass, now)
    :go_to(row, from) =>
      has_same_passes and is_starting(now, was.pass.round, was.pass.side, row, from)
    :begin_round(side) => has_same_passes
      and has_gone_on(now, (was.log.passes.last()?.round else 0) + 1, side, 0, side.left_end())
    :mark(marking) => has_same_passes
      and is_marked_by(marking, was.log.pattern, was.out_of_reach, now.out_of_reach)
      and has_kept_place(was, now)
      and now.fresh == :nothing
  }
}

pub fn Move.apply(self, edit sounding: Sounding, visit: Visit) {
  claim if is_allowed(self, old sounding, visit) {
    is_made(self, old sounding, sounding)
  } else {
    identical(sounding, old sounding)
  }

  claim identical(sounding.log, Logbook { ..old sounding.log, passes: sounding.log.passes })

  // Only these moves touch a mark.
  claim if self is not :mark(_) | :end_row | :take_back {
    identical(sounding.out_of_reach, old sounding.out_of_reach)
  }

  // A row that was ended in another tab, or before the plate was last left, stays ended.
  claim if old sounding.made_in != some(visit) {
    every at, ended in old sounding.log.passes { sounding.log.passes.get(at) == some(ended) }
  }

  // A visit comes by the right to take a row end back only by making one.
  claim if sounding.log.passes.size > old sounding.log.passes.size {
    sounding.fresh == :row_end and sounding.made_in == some(visit)
  } else {
    sounding.made_in == old sounding.made_in
  }

  // No move makes up a call or alters one, and the only call to go is the last, when it's taken
  // back.
  spec heard = calls_heard(old sounding)
  claim calls_heard(sounding) == match self {
    :hear(call) if old sounding.stage == :tapping => heard + [call]
    :take_back if old sounding.is_mid_row() => heard[..heard.size - 1]
    else => heard
  }

  match self {
    :hear(call) => sounding.hear(call)
    :end_row => sounding.end_row(visit)
    :take_back => sounding.take_back(visit)
    :go_on => sounding.go_on()
    :go_to(row, from) => sounding.go_to(row, from)
    :begin_round(side) => sounding.begin_round(side)
    :mark(marking) => sounding.mark(marking)
  }
}
