// The inspector's place on a plate. These methods are the only way to write in its logbook.
import json { Json }
import ./call { Call }
import ./logbook { Logbook, Pass, Retest, is_judged_alike, keeps_work, pin_keeps_route }
import ./pattern { End, Pattern, Row, Side, Stay, is_toggled }
import ./reach { Marking, OutOfReach, is_marked_by }

// After a miscount, no call is taken until someone says where the hammer is going. A guess would be
// dangerous, since the next row often has as many stays, and would be confirmed under the wrong
// name.
pub type Stage = tapping | miscounted | finished
Stage is Json

// One tab's time at a plate, from opening it to leaving it.
pub data Visit is Json { id: Text }

// The entry that has only just been made, which the visit that made it can still take back.
pub type Fresh = nothing | row_end | retest
Fresh is Json

// Why a stay can't be added or removed at a place.
pub type Refusal = open_row | outside_grid | tested | noted | only_stay

// While the stage is `tapping`, `pass` is the one that's under way, and isn't in the logbook yet.
// Otherwise it's the last one that was ended, or an empty one if the round ran out of rows in
// reach. `made_in` is the visit that made the latest entry. The marks are kept out of the logbook,
// so no result can depend on them.
pub type Sounding {
  pub readonly log: Logbook,
  pub readonly pass: Pass,
  pub readonly stage: Stage = :tapping,
  pub readonly fresh: Fresh = :nothing,
  pub readonly made_in: Visit? = none,
  pub readonly out_of_reach: OutOfReach = OutOfReach {},
}
  claim @pass.row < @log.pattern.rows
  claim if @fresh == :row_end { not @log.passes.is_empty() }
  claim every ended in @log.passes { ended.row < @log.pattern.rows }
  // No call is held where the findings wouldn't look for it.
  claim if @stage != :tapping {
    @log.passes.last() == some(@pass) or (@stage == :finished and @pass.calls.is_empty())
  }
  // The cursor skips just the stays that are marked from the round's side.
  claim if @stage == :tapping { skips_marked(@pass, @log.pattern, @out_of_reach) }
  claim every retest in @log.retests { @log.pattern.has(retest.stay) }
  // No stay that was tested has been removed, and none from under a pass that can take more calls.
  claim every ended in @log.passes { tests_none_removed(ended, @log.pattern) }
  claim if @stage == :tapping { @pass.removed.is_empty() }
  claim if @fresh == :row_end { @log.passes[@log.passes.size - 1].removed.is_empty() }
  // Rounds are numbered in order from 1, and no faster than rows are ended.
  claim 1 <= @pass.round <= @log.passes.size + 1
  claim every at, ended in @log.passes { 1 <= ended.round <= min(at + 1, @pass.round) }
  claim every at in 1..@log.passes.size { @log.passes[at - 1].round <= @log.passes[at].round }
  // These bind any method that's added later, too.
  claim every method except [mend] { keeps_tests(old self, self) }
  claim every method {
    keeps_grid(old @log.pattern, @log.pattern) and freshens_only_new(old self, self)
  }

pub Sounding is Json

fn skips_marked(pass: Pass, pattern: Pattern, out_of_reach: OutOfReach) -> Bool {
  pattern.stays_in(pass.row)
    .all(stay => pass.skipped.has(stay.column) == out_of_reach.has(stay, pass.side))
}

fn tests_none_removed(pass: Pass, pattern: Pattern) -> Bool {
  pass.removed.all(column => pass.reading(pattern, Stay { row: pass.row, column }) is none)
}

// The pattern is unchanged, and so is every test but the one that has only just been entered.
spec fn keeps_tests(was: Sounding, now: Sounding) -> Bool {
  passes = was.log.passes.size - (if was.fresh == :row_end { 1 } else { 0 })
  retests = was.log.retests.size - (if was.fresh == :retest { 1 } else { 0 })
  identical(now.log.pattern, was.log.pattern)
    and (every at in 0..passes { now.log.passes.get(at) == some(was.log.passes[at]) })
    and (every at in 0..retests { now.log.retests.get(at) == some(was.log.retests[at]) })
}

// No place moves in either view, and no row loses its last stay.
spec fn keeps_grid(was: Pattern, now: Pattern) -> Bool {
  identical(now, Pattern { ..was, gaps: now.gaps })
    and (every stay: Stay {
      every side: Side { now.across(stay, side) == was.across(stay, side) }
    })
    and every stay: Stay {
      if was.has(stay) {
        any kept: Stay { kept.row == stay.row and now.has(kept) }
      }
    }
}

// An entry that has been settled never becomes fresh again, and none passes to another visit.
spec fn freshens_only_new(was: Sounding, now: Sounding) -> Bool {
  now.fresh == :nothing
    or (now.fresh == was.fresh and now.made_in == was.made_in and identical(now.log, was.log))
    or (now.fresh == :row_end and now.log.passes.size > was.log.passes.size)
    or (now.fresh == :retest and now.log.retests.size > was.log.retests.size)
}

// The keys are on, and the cursor is at the start of this row with no calls counted.
pub spec fn is_starting(now: Sounding, round: Int, side: Side, row: Row, from: End) -> Bool {
  now.stage == :tapping
    and now.pass.calls.is_empty()
    and now.pass.round == round
    and now.pass.side == side
    and now.pass.row == row
    and now.pass.from == from
    and now.can_tap(row, side)
}

// Whether this round has yet to go along this row, and can.
spec fn is_waiting(
  log: Logbook,
  out_of_reach: OutOfReach,
  round: Int,
  side: Side,
  row: Row,
) -> Bool {
  (any stay: Stay {
    stay.row == row and log.pattern.has(stay) and not out_of_reach.has(stay, side)
  }) and every pass in log.passes { pass.round != round or pass.row != row }
}

// How many rows down from `first` this one is, going on at the top after the last.
spec fn rows_on(log: Logbook, first: Row, row: Int) -> Int {
  if row >= first { row - first } else { row - first + log.pattern.rows }
}

// The cursor is at the `from` end of the nearest row that's waiting, counting down from `first`.
// The round is over only if there's none.
pub spec fn has_gone_on(now: Sounding, round: Int, side: Side, first: Row, from: End) -> Bool {
  if now.stage == :finished {
    return now.pass.round == round
      and now.pass.side == side
      and every row in 0..now.log.pattern.rows {
        not is_waiting(now.log, now.out_of_reach, round, side, row)
      }
  }

  is_starting(now, round, side, now.pass.row, from)
    and is_waiting(now.log, now.out_of_reach, round, side, now.pass.row)
    and every row in 0..now.log.pattern.rows {
      if is_waiting(now.log, now.out_of_reach, round, side, row) {
        rows_on(now.log, first, now.pass.row) <= rows_on(now.log, first, row)
      }
    }
}

// After `ended`, the cursor comes back the other way.
pub spec fn has_turned(ended: Pass, now: Sounding) -> Bool {
  has_gone_on(now, ended.round, ended.side, ended.row, ended.from.other())
}

// A round begins at the top left, as the inspector sees it.
fn first_pass(round: Int, side: Side) -> Pass {
  Pass { round, side, row: 0, from: side.left_end() }
}

// The next three functions give the cursor's new pass and stage. They take a Sounding's parts,
// because its claims have to hold whenever it's passed on whole, and between a change to the
// logbook or the marks and the cursor's move they don't.

// The start of a row that's in reach, in the same round as `pass`.
fn start_row(
  pass: Pass,
  row: Row,
  from: End,
  pattern: Pattern,
  out_of_reach: OutOfReach,
) -> (Pass, Stage) {
  proved require not out_of_reach.has_row(pattern, row, pass.side)

  skipped = out_of_reach.columns_in(pattern, row, pass.side)
  (Pass { round: pass.round, side: pass.side, row, from, skipped }, :tapping)
}

// Carries a round on at the next row in reach that it hasn't been along, coming back for any that
// were missed. The round is finished only if there's none.
fn next_row(take pass: Pass, from: End, log: Logbook, out_of_reach: OutOfReach) -> (Pass, Stage) {
  proved require pass.row < log.pattern.rows
  claim if result.1 == :finished { result.0 == old pass }

  rows = log.pattern.rows
  for step in 0..rows {
    invariant every passed in 0..rows {
      if rows_on(log, pass.row, passed) < step {
        not is_waiting(log, out_of_reach, pass.round, pass.side, passed)
      }
    }

    row: Row = (pass.row + step) % rows
    if not out_of_reach.has_row(log.pattern, row, pass.side)
        and not log.passes.any(ended => ended.round == pass.round and ended.row == row) {
      return start_row(pass, row, from, log.pattern, out_of_reach)
    }
  }

  (pass, :finished)
}

// After a change to the marks or the pattern, a row that's about to be tapped starts again from the
// same end, or gives way to the next if it has nothing left in reach. A stopped cursor stays put.
fn keep_place(
  take pass: Pass,
  stage: Stage,
  log: Logbook,
  out_of_reach: OutOfReach,
) -> (Pass, Stage) {
  proved require pass.row < log.pattern.rows

  if stage != :tapping { return (pass, stage) }
  if out_of_reach.has_row(log.pattern, pass.row, pass.side) {
    next_row(pass, pass.from, log, out_of_reach)
  } else {
    start_row(pass, pass.row, pass.from, log.pattern, out_of_reach)
  }
}

pub fn Sounding.new(
  take pattern: Pattern,
  side: Side,
  take out_of_reach: OutOfReach = OutOfReach {},
) -> Sounding {
  claim identical(result.log, Logbook { pattern: old pattern })
  claim identical(result.out_of_reach, old out_of_reach)
  claim has_gone_on(result, 1, side, 0, side.left_end())

  log = Logbook { pattern }
  (pass, stage) = next_row(first_pass(1, side), side.left_end(), log, out_of_reach)
  Sounding { log, pass, stage, out_of_reach }
}

// Whether this row is on the plate, and has a stay that's in reach from this side.
pub fn Sounding.can_tap(self, row: Row, side: Side) -> Bool {
  claim result == any stay: Stay {
    stay.row == row and @log.pattern.has(stay) and not @out_of_reach.has(stay, side)
  }

  not @out_of_reach.has_row(@log.pattern, row, side)
}

// The rows that are offered for tapping in this round.
pub fn Sounding.rows_in_reach(self) -> List<Row> {
  claim every row: Row { result.has(row) == @can_tap(row, @pass.side) }

  var rows = List<Row>()
  for row in 0..@log.pattern.rows {
    if @can_tap(row, @pass.side) { rows.push(row) }
  }

  rows
}

pub fn Sounding.is_mid_row(self) -> Bool { @stage == :tapping and not @pass.calls.is_empty() }

// The stay that the next call is for. There's none once a row has a call for each of its stays.
pub fn Sounding.cursor(self) -> Stay? {
  claim (result is not none)
    == (@stage == :tapping and @pass.calls.size < @pass.route(@log.pattern).size)

  if @stage != :tapping { return none }
  @pass.route(@log.pattern).get(@pass.calls.size)
}

// The open row needs a call for just those of its stays that aren't marked from the round's side.
pub proof fn cursor_skips_marked(sounding: Sounding, stay: Stay) {
  require sounding.stage == :tapping

  spec is_marked = sounding.out_of_reach.has(stay, sounding.pass.side)
  claim sounding.pass.route(sounding.log.pattern).has(stay)
    == (stay.row == sounding.pass.row and sounding.log.pattern.has(stay) and not is_marked)
  claim if is_marked { sounding.cursor() != some(stay) }
}

// The stays that this round has tapped, in the open row or in one that counted right.
pub fn Sounding.progress(self) -> Set<Stay> {
  var counted =
    @log.passes.filter(ended => ended.round == @pass.round and ended.surplus(@log.pattern) == 0)
  if @stage == :tapping { counted.push(@pass) }

  var stays = Set<Stay>()
  for pass in counted {
    for at, stay in pass.route(@log.pattern) {
      if pass.calls.get(at) is some(some(_)) { stays.add(stay) }
    }
  }

  stays
}

// However its row goes on from here, if the count comes out right, the next call becomes a test of
// the stay that the cursor is on. "Can't reach" becomes no test.
pub proof fn call_lands_at_cursor(sounding: Sounding, stay: Stay, ended: Pass) {
  require sounding.cursor() == some(stay)
  require ended.row == sounding.pass.row and ended.from == sounding.pass.from
  require ended.skipped == sounding.pass.skipped and ended.removed == sounding.pass.removed
  require ended.calls.size == ended.route(sounding.log.pattern).size
  claim ended.reading(sounding.log.pattern, stay)?.call == ended.calls[sounding.pass.calls.size]
}

// A call past the end of the row stays in that row, so that a slip never spreads to the next one.
pub fn Sounding.hear(edit self, call: Call?) {
  claim identical(@log, old @log) and @stage == old @stage
  claim identical(@out_of_reach, old @out_of_reach)
  claim if @stage == :tapping {
    identical(@pass, Pass { ..old @pass, calls: @pass.calls })
      and @pass.calls == old @pass.calls + [call]
      and @fresh == :nothing
  } else {
    identical(self, old self)
  }

  if @stage != :tapping { return }
  @pass.calls.push(call)
  @fresh = :nothing
}

pub fn Sounding.end_row(edit self, visit: Visit) {
  claim identical(@log, Logbook { ..old @log, passes: @log.passes })
  claim if old @is_mid_row() {
    @log.passes == old @log.passes + [old @pass]
      and @fresh == :row_end
      and @made_in == some(visit)
      and (@stage == :miscounted) == (old @pass.calls.size != (old @pass).route(@log.pattern).size)
  } else {
    identical(self, old self)
  }

  claim if old @is_mid_row() and @stage != :miscounted { has_turned(old @pass, self) }
  claim if old @is_mid_row() {
    every stay: Stay {
      every side: Side {
        @out_of_reach.has(stay, side)
          == ((old @out_of_reach).has(stay, side)
            or (side == old @pass.side and (old @pass).unreached(@log.pattern).has(stay)))
      }
    }
  }

  if not @is_mid_row() { return }
  @log.passes.push(@pass)
  (@fresh, @made_in) = (:row_end, visit)
  if @pass.surplus(@log.pattern) != 0 {
    @stage = :miscounted
    return
  }

  @out_of_reach.set(@pass.unreached(@log.pattern), @pass.side, true)
  (@pass, @stage) = next_row(@pass, @pass.from.other(), @log, @out_of_reach)
}

// Leaves a miscounted row as it is, and carries on.
pub fn Sounding.go_on(edit self) {
  claim identical(@log, old @log)
  claim if old @stage == :miscounted {
    has_turned(old @pass, self)
  } else {
    identical(self, old self)
  }

  if @stage != :miscounted { return }
  (@pass, @stage) = next_row(@pass, @pass.from.other(), @log, @out_of_reach)
}

// The cursor can't leave a row halfway, since the calls in it would be lost.
pub fn Sounding.go_to(edit self, row: Row, from: End) {
  claim identical(@log, old @log)
  claim if old @is_mid_row() or not old @can_tap(row, @pass.side) {
    identical(self, old self)
  } else {
    is_starting(self, old @pass.round, old @pass.side, row, from) and @fresh == :nothing
  }

  if @is_mid_row() or not @can_tap(row, @pass.side) { return }
  @fresh = :nothing
  (@pass, @stage) = start_row(@pass, row, from, @log.pattern, @out_of_reach)
}

// Starts over the whole plate again. A round that has nothing in it yet just changes sides.
pub fn Sounding.begin_round(edit self, side: Side) {
  claim identical(@log, old @log)
  claim if old @is_mid_row() {
    identical(self, old self)
  } else {
    has_gone_on(self, (@log.passes.last()?.round else 0) + 1, side, 0, side.left_end())
      and @fresh == :nothing
  }

  // If it shared an earlier round's number, the cursor would skip the rows that are in that one.
  claim if not old @is_mid_row() {
    every ended in @log.passes { ended.round != @pass.round }
  }

  if @is_mid_row() { return }
  @fresh = :nothing
  first = first_pass((@log.passes.last()?.round else 0) + 1, side)
  (@pass, @stage) = next_row(first, side.left_end(), @log, @out_of_reach)
}

// A row that's about to be tapped starts again with the new marks, or gives way to the next.
pub spec fn has_kept_place(was: Sounding, now: Sounding) -> Bool {
  pass = was.pass
  if was.stage != :tapping { return now.stage == was.stage and now.pass == pass }
  if now.can_tap(pass.row, pass.side) {
    is_starting(now, pass.round, pass.side, pass.row, pass.from)
  } else {
    has_gone_on(now, pass.round, pass.side, pass.row, pass.from)
  }
}

// This is refused in an open row, where it would move the calls to other stays.
pub fn Sounding.mark(edit self, marking: Marking) {
  claim identical(@log, old @log) and @made_in == old @made_in
  claim if old @is_mid_row() or not marking.fits(@log.pattern) {
    identical(self, old self)
  } else {
    is_marked_by(marking, @log.pattern, old @out_of_reach, @out_of_reach)
      and has_kept_place(old self, self)
      and @fresh == :nothing
  }

  if @is_mid_row() or not marking.fits(@log.pattern) { return }
  @out_of_reach.change(@log.pattern, marking)
  @fresh = :nothing
  (@pass, @stage) = keep_place(@pass, @stage, @log, @out_of_reach)
}

// Notes are kept with the plate, which has the last word.
pub fn Sounding.refusal(self, place: Stay) -> Refusal? {
  if @is_mid_row() { return :open_row }
  if not @log.pattern.fits(place) { return :outside_grid }
  if not @log.pattern.has(place) { return none }
  if @log.verdict(place) is not none { return :tested }
  if @log.pattern.stays_in(place.row).all(stay => stay == place) { return :only_stay }
  none
}

// Just this place has changed, and it has no marks. The cursor has kept its place.
pub spec fn is_mended(place: Stay, was: Sounding, now: Sounding) -> Bool {
  is_toggled(place, was.log.pattern, now.log.pattern)
    and (every stay: Stay {
      every side: Side {
        now.out_of_reach.has(stay, side) == (stay != place and was.out_of_reach.has(stay, side))
      }
    })
    and (if was.stage == :tapping {
      has_kept_place(was, now)
    } else {
      now.stage == was.stage
        and is_judged_alike(was.pass, was.log.pattern, now.pass, now.log.pattern)
    })
    and now.fresh == :nothing
}

// Adds a stay at a gap, or removes the one that's there.
pub fn Sounding.mend(edit self, place: Stay) {
  claim if old @refusal(place) is none {
    is_mended(place, old self, self)
  } else {
    identical(self, old self)
  }

  claim keeps_work(old @log, @log)

  // No result goes with a removed stay, and none comes with an added one.
  claim if @log.pattern.has(place) != (old @log.pattern).has(place) { @log.verdict(place) is none }

  if @refusal(place) is not none { return }
  @pass.pin(@log.pattern, place)
  @log.toggle(place)
  proof pin_keeps_route(old @pass, old @log.pattern, @pass, @log.pattern, place)
  @out_of_reach.set([place], :inside, false)
  @out_of_reach.set([place], :outside, false)
  @fresh = :nothing
  (@pass, @stage) = keep_place(@pass, @stage, @log, @out_of_reach)
}

pub fn Sounding.can_take_back(self, visit: Visit) -> Bool {
  @is_mid_row() or (@fresh == :row_end and @made_in == some(visit))
}

// Takes back the last call of the open row, or else reopens a row that this visit has just ended.
pub fn Sounding.take_back(edit self, visit: Visit) {
  claim identical(@log, Logbook { ..old @log, passes: @log.passes })
  claim if old @fresh == :row_end and old @made_in == some(visit) and not old @is_mid_row() {
    @log.passes + [@pass] == old @log.passes and @fresh == :nothing
  } else {
    @log.passes == old @log.passes and @fresh == old @fresh
  }

  claim if old @is_mid_row() {
    @pass.calls == (old @pass.calls)[..old @pass.calls.size - 1]
      and identical(@pass, Pass { ..old @pass, calls: @pass.calls })
  }

  claim if old @can_take_back(visit) { @stage == :tapping } else { identical(self, old self) }

  // A reopened row's marks go back to those that its pass began with, and no other mark changes.
  spec is_reopened = old @can_take_back(visit) and not old @is_mid_row()
  claim every stay: Stay {
    every side: Side {
      is_in_row = side == @pass.side and stay.row == @pass.row and @log.pattern.has(stay)
      @out_of_reach.has(stay, side)
        == if is_reopened and is_in_row {
          @pass.skipped.has(stay.column)
        } else {
          (old @out_of_reach).has(stay, side)
        }
    }
  }

  if @is_mid_row() {
    _ = @pass.calls.pop()
  } else if @can_take_back(visit) {
    @pass = @log.passes.pop() else panic("a row has just been ended")
    stays = @log.pattern.stays_in(@pass.row)
    @out_of_reach.set(stays, @pass.side, false)
    @out_of_reach.set(stays.filter(stay => @pass.skipped.has(stay.column)), @pass.side, true)
    (@stage, @fresh) = (:tapping, :nothing)
  }
}

pub fn Sounding.retest(edit self, retest: Retest, visit: Visit) {
  claim @pass == old @pass and @stage == old @stage
  claim identical(@out_of_reach, old @out_of_reach)
  claim identical(@log, Logbook { ..old @log, retests: @log.retests })
  claim @log.retests
    == old @log.retests + (if @log.pattern.has(retest.stay) { [retest] } else { [] })
  claim if @log.pattern.has(retest.stay) { @fresh == :retest and @made_in == some(visit) }

  if not @log.pattern.has(retest.stay) { return }
  @log.retests.push(retest)
  (@fresh, @made_in) = (:retest, visit)
}

pub fn Sounding.can_take_back_retest(self, stay: Stay, visit: Visit) -> Bool {
  @fresh == :retest and @made_in == some(visit) and @log.retests.last()?.stay == some(stay)
}

pub fn Sounding.take_back_retest(edit self, stay: Stay, visit: Visit) {
  claim if old @made_in != some(visit) { identical(self, old self) }
  claim identical(@log, Logbook { ..old @log, retests: @log.retests })
  claim if old @can_take_back_retest(stay, visit) {
    @log.retests == (old @log.retests)[..old @log.retests.size - 1] and @fresh == :nothing
  } else {
    identical(self, old self)
  }

  if not @can_take_back_retest(stay, visit) { return }
  _ = @log.retests.pop()
  @fresh = :nothing
}
