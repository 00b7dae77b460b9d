// The inspector's place on a plate. These methods are the only way to write in its logbook.
import json { Json }
import ./call { Call }
import ./logbook { Logbook, Pass, Retest }
import ./pattern { End, Pattern, Row, Side, Stay }

// After a miscount, no call is taken until someone says where the hammer is going. A guess would be
// dangerous, since the next row often has as many stays, and would be confirmed under the wrong
// name.
pub type Stage = tapping | miscounted | finished
Stage is Json

// The entry that has only just been made, and so can still be taken back.
pub type Fresh = nothing | row_end | retest
Fresh is Json

// While the stage is `tapping`, `pass` is the one that's under way, and isn't in the logbook yet.
// Otherwise it's the last one that was ended.
pub type Sounding {
  pub readonly log: Logbook,
  pub readonly pass: Pass,
  pub readonly stage: Stage = :tapping,
  pub readonly fresh: Fresh = :nothing,
}
  claim @pass.row < @log.pattern.rows
  claim if @fresh == :row_end { not @log.passes.is_empty() }
  claim every ended in @log.passes { ended.row < @log.pattern.rows }

pub Sounding is Json

// A round begins at the top left, as the inspector sees it.
fn first_pass(round: Int, side: Side) -> Pass {
  Pass { round, side, row: 0, from: side.left_end() }
}

pub fn Sounding.new(take pattern: Pattern, side: Side) -> Sounding {
  Sounding { log: Logbook { pattern }, pass: first_pass(1, side) }
}

pub fn Sounding.is_mid_row(self) -> Bool { @stage == :tapping and not @pass.calls.is_empty() }

// The stay that the next call is for. There's none once a row has a call for each of its stays.
pub fn Sounding.cursor(self) -> Stay? {
  if @stage != :tapping { return none }
  @log.pattern.route(@pass.row, @pass.from).get(@pass.calls.size)
}

// A call past the end of the row stays in that row, so that a slip never spreads to the next one.
pub fn Sounding.hear(edit self, call: Call) {
  claim identical(@log, old @log) and @stage == old @stage
  claim if @stage == :tapping {
    identical(@pass, Pass { ..old @pass, calls: @pass.calls })
      and @pass.calls == old @pass.calls + [call]
  } else {
    identical(self, old self)
  }

  if @stage != :tapping { return }
  @pass.calls.push(call)
  @fresh = :nothing
}

pub fn Sounding.end_row(edit self) {
  claim identical(@log, Logbook { ..old @log, passes: @log.passes })
  claim if old @is_mid_row() {
    @log.passes == old @log.passes + [old @pass]
      and (@stage == :miscounted)
        == (old @pass.calls.size != @log.pattern.stays_in(old @pass.row).size)
  } else {
    identical(self, old self)
  }

  if not @is_mid_row() { return }
  @log.passes.push(@pass)
  @fresh = :row_end
  if @pass.surplus(@log.pattern) == 0 { @turn() } else { @stage = :miscounted }
}

// Snakes on to the next row that this round hasn't been along, coming back for any that were
// missed.
fn Sounding.turn(edit self) {
  rows = @log.pattern.rows
  for step in 1..rows {
    row: Row = (@pass.row + step) % rows
    if not @log.passes.any(ended => ended.round == @pass.round and ended.row == row) {
      @pass = Pass { ..@pass, row, from: @pass.from.other(), calls: [] }
      @stage = :tapping
      return
    }
  }

  @stage = :finished
}

// Leaves a miscounted row as it is, and carries on.
pub fn Sounding.go_on(edit self) {
  claim identical(@log, old @log)

  if @stage == :miscounted { @turn() }
}

// The cursor can't leave a row halfway, since the calls in it would be lost.
pub fn Sounding.go_to(edit self, row: Row, from: End) {
  claim identical(@log, old @log)
  claim if old @is_mid_row() { identical(self, old self) }

  if @is_mid_row() or row >= @log.pattern.rows { return }
  @pass = Pass { ..@pass, row, from, calls: [] }
  (@stage, @fresh) = (:tapping, :nothing)
}

// Starts over the whole plate again. A round that has nothing in it yet just changes sides.
pub fn Sounding.begin_round(edit self, side: Side) {
  claim identical(@log, old @log)
  claim if old @is_mid_row() { identical(self, old self) }

  if @is_mid_row() { return }
  @pass = first_pass((@log.passes.last()?.round else 0) + 1, side)
  (@stage, @fresh) = (:tapping, :nothing)
}

pub fn Sounding.can_take_back(self) -> Bool { @is_mid_row() or @fresh == :row_end }

// Takes back the last call of the open row, or else reopens a row that has only just been ended.
pub fn Sounding.take_back(edit self) {
  claim identical(@log, Logbook { ..old @log, passes: @log.passes })
  claim if old @fresh == :row_end and not old @is_mid_row() {
    @log.passes + [@pass] == old @log.passes and @fresh == :nothing
  } else {
    @log.passes == old @log.passes and @fresh == old @fresh
  }

  if @is_mid_row() {
    _ = @pass.calls.pop()
  } else if @fresh == :row_end {
    @pass = @log.passes.pop() else panic("a row has just been ended")
    (@stage, @fresh) = (:tapping, :nothing)
  }
}

pub fn Sounding.retest(edit self, retest: Retest) {
  claim @pass == old @pass and @stage == old @stage
  claim identical(@log, Logbook { ..old @log, retests: @log.retests })
  claim @log.retests
    == old @log.retests + (if @log.pattern.has(retest.stay) { [retest] } else { [] })

  if not @log.pattern.has(retest.stay) { return }
  @log.retests.push(retest)
  @fresh = :retest
}

pub fn Sounding.can_take_back_retest(self, stay: Stay) -> Bool {
  @fresh == :retest and @log.retests.last()?.stay == some(stay)
}

pub fn Sounding.take_back_retest(edit self, stay: Stay) {
  claim identical(@log, Logbook { ..old @log, retests: @log.retests })
  claim if old @can_take_back_retest(stay) {
    @log.retests == (old @log.retests)[..old @log.retests.size - 1] and @fresh == :nothing
  } else {
    identical(self, old self)
  }

  if not @can_take_back_retest(stay) { return }
  _ = @log.retests.pop()
  @fresh = :nothing
}
