// Everything that's been heard on one plate, and what it says about each stay and each row.
import json { Json }
import ./call { Call, worst }
import ./pattern { Column, End, Pattern, Row, Side, Stay, is_toggled }

// One trip along a row with the hammer. The calls are kept as they were heard, with no stays
// attached, since nobody knows which stays they belong to until the count comes out right.
// It's judged for good by the stays that it needed a call for. So `skipped` has the columns that
// were marked out of reach as it began or have been given a stay since, and `removed` has those on
// its route whose stays were removed later. A call of none is "Can't reach", which is counted like
// any other but tests nothing.
pub data Pass is Json {
  round: Int,
  side: Side,
  row: Row,
  from: End,
  calls: List<Call?> = [],
  skipped: List<Column> = [],
  removed: List<Column> = [],
}

// One stay that was tapped again by itself.
pub data Retest is Json { stay: Stay, side: Side, call: Call }

// One test of one stay. A retest belongs to no round.
pub data Reading { round: Int?, side: Side, call: Call }

pub type RowState = untapped | unconfirmed(calls: Int, stays: Int) | confirmed

pub data Logbook is Json { pattern: Pattern, passes: List<Pass> = [], retests: List<Retest> = [] }

// The stays that need a call, in the order that the hammer meets them.
pub fn Pass.route(self, pattern: Pattern) -> List<Stay> {
  claim every stay: Stay {
    result.has(stay)
      == (stay.row == @row
        and (pattern.has(stay) or (stay.column < pattern.columns and @removed.has(stay.column)))
        and not @skipped.has(stay.column))
  }

  claim every later in 0..result.size {
    every earlier in 0..later {
      result[earlier].column != result[later].column
        and (result[earlier].column < result[later].column) == (@from == :low)
    }
  }

  // This runs for each test of each stay at every key press, so it makes just one list.
  var stays = List<Stay>()
  for column in 0..pattern.columns {
    invariant every listed in stays { listed.column < column }

    // The list is built from the low end, whichever end the hammer starts at.
    invariant every later in 0..stays.size {
      every earlier in 0..later { stays[earlier].column < stays[later].column }
    }

    stay = Stay { row: @row, column }
    if not @skipped.has(column) and (pattern.has(stay) or @removed.has(column)) { stays.push(stay) }
  }

  if @from == :high { stays.reverse() }
  stays
}

// Keeps the route as it is on `pattern`, once a stay has been added or removed at `place`.
pub fn Pass.pin(edit self, pattern: Pattern, place: Stay) {
  claim is_pinned(old self, self, pattern, place)

  if place.row != @row or @skipped.has(place.column) or @removed.has(place.column) { return }
  if pattern.has(place) { @removed.push(place.column) } else { @skipped.push(place.column) }
}

pub spec fn is_pinned(was: Pass, now: Pass, pattern: Pattern, place: Stay) -> Bool {
  if place.row != was.row or was.skipped.has(place.column) or was.removed.has(place.column) {
    return now == was
  }

  now == Pass { ..was, skipped: now.skipped, removed: now.removed }
    and now.removed == was.removed + (if pattern.has(place) { [place.column] } else { [] })
    and now.skipped == was.skipped + (if pattern.has(place) { [] } else { [place.column] })
}

// The same calls, in the same round and from the same side, are for the same stays.
pub spec fn is_judged_alike(was: Pass, was_on: Pattern, now: Pass, now_on: Pattern) -> Bool {
  now == Pass { ..was, skipped: now.skipped, removed: now.removed }
    and now.route(now_on) == was.route(was_on)
    and every stay: Stay { now.reading(now_on, stay) == was.reading(was_on, stay) }
}

pub proof fn pin_keeps_route(was: Pass, was_on: Pattern, now: Pass, now_on: Pattern, place: Stay) {
  require is_pinned(was, now, was_on, place) and is_toggled(place, was_on, now_on)
  claim is_judged_alike(was, was_on, now, now_on)

  same_in_order(was.route(was_on), now.route(now_on), was.from)
}

spec fn is_in_order(stays: [Stay], from: End) -> Bool {
  every later in 0..stays.size {
    every earlier in 0..later {
      stays[earlier].column != stays[later].column
        and (stays[earlier].column < stays[later].column) == (from == :low)
    }
  }
}

// There's only one way to go along the same stays from the same end.
proof fn same_in_order(these: [Stay], those: [Stay], from: End) {
  require is_in_order(these, from) and is_in_order(those, from)
  require every stay: Stay { these.has(stay) == those.has(stay) }
  claim these == those

  if these.size > 0 {
    // Each list's first stay is in the other, where nothing can come before it.
    prove these[0] == those[0]
    same_in_order(these[1..], those[1..], from)
  }
}

// How many more calls there are than stays in reach. It's negative if there are too few.
pub fn Pass.surplus(self, pattern: Pattern) -> Int { @calls.size - @route(pattern).size }

pub fn Pass.reading(self, pattern: Pattern, stay: Stay) -> Reading? {
  // A pass that's miscounted gives no stay a result, and one that counts right misses none that
  // was tapped.
  spec stays = @route(pattern)
  claim (result is not none)
    == (@calls.size == stays.size
      and any at, call in @calls { stays[at] == stay and call is not none })
  claim if result is some(reading) { reading.round == some(@round) and reading.side == @side }
  claim if result is some(reading) {
    any at in 0..@calls.size { stays[at] == stay and some(reading.call) == @calls[at] }
  }

  if stay.row != @row { return none }
  route = @route(pattern)
  if @calls.size != route.size { return none }
  Reading { round: @round, side: @side, call: try @calls[try route.find(stay)] }
}

// The stays that were called "Can't reach", in a pass that counted right.
pub fn Pass.unreached(self, pattern: Pattern) -> List<Stay> {
  spec stays = @route(pattern)
  claim every stay: Stay {
    result.has(stay)
      == (@calls.size == stays.size
        and any at, call in @calls { stays[at] == stay and call is none })
  }

  if @surplus(pattern) != 0 { return [] }
  @route(pattern).filter(stay => @reading(pattern, stay) is none)
}

pub fn Logbook.readings(self, stay: Stay) -> List<Reading> {
  claim every reading: Reading { result.has(reading) == was_read(self, stay, reading) }

  // Two tests that came out alike are still two.
  claim result.size
    == @passes.count(pass => pass.reading(@pattern, stay) is not none)
      + @retests.count(retest => retest.stay == stay)

  claim every call: Call {
    was_called(self, stay, call) == (any reading in result { reading.call == call })
  }

  retests = @retests.filter(retest => retest.stay == stay)
  @passes.filter_map(pass => pass.reading(@pattern, stay))
    + retests.map(retest => Reading { round: none, side: retest.side, call: retest.call })
}

pub spec fn keeps_work(was: Logbook, now: Logbook) -> Bool {
  now.retests == was.retests
    and now.passes.size == was.passes.size
    and every at, pass in was.passes {
      is_judged_alike(pass, was.pattern, now.passes[at], now.pattern)
    }
}

// A gap becomes a stay or a stay becomes a gap, and every pass keeps its route.
pub fn Logbook.toggle(edit self, place: Stay) {
  require @pattern.fits(place)
  claim is_toggled(place, old @pattern, @pattern) and keeps_work(old self, self)
  claim every at, pass in old @passes { is_pinned(pass, @passes[at], old @pattern, place) }

  for edit pass in @passes { pass.pin(@pattern, place) }
  @pattern.toggle(place)
  prove every at, pass in old @passes {
    is_judged_alike(pass, old @pattern, @passes[at], @pattern)
  } by {
    pin_keeps_route(pass, old @pattern, @passes[at], @pattern, place)
  }
}

// No stay gains or loses a test, and no row's count is judged anew.
pub proof fn work_keeps_findings(was: Logbook, now: Logbook, stay: Stay) {
  require keeps_work(was, now)
  claim now.readings(stay) == was.readings(stay)
  claim now.row_state(stay.row) == was.row_state(stay.row)

  reads_alike(was, now, stay, was.passes.size)
}

proof fn reads_alike(was: Logbook, now: Logbook, stay: Stay, count: Size) {
  require keeps_work(was, now) and count <= was.passes.size
  claim now.passes[..count].filter_map(pass => pass.reading(now.pattern, stay))
    == was.passes[..count].filter_map(pass => pass.reading(was.pattern, stay))

  if count > 0 { reads_alike(was, now, stay, count - 1) }
}

// Whether a test of this stay had this round, side and call.
pub spec fn was_read(log: Logbook, stay: Stay, reading: Reading) -> Bool {
  (any pass in log.passes { pass.reading(log.pattern, stay) == some(reading) })
    or (reading.round is none
      and log.retests.has(Retest { stay, side: reading.side, call: reading.call }))
}

// Whether any test, from either side, gave this stay this call.
pub spec fn was_called(log: Logbook, stay: Stay, call: Call) -> Bool {
  (any pass in log.passes { pass.reading(log.pattern, stay)?.call == some(call) })
    or (any retest in log.retests { retest.stay == stay and retest.call == call })
}

// The result that's displayed for a stay.
pub fn Logbook.verdict(self, stay: Stay) -> Call? {
  claim if result is some(shown) { was_called(self, stay, shown) }
  claim if was_called(self, stay, :broken) { result == some(Call.broken) }
  claim if was_called(self, stay, :doubtful) { result is some(:doubtful | :broken) }
  claim if was_called(self, stay, :sound) { result is not none }

  worst(@readings(stay).map(reading => reading.call))
}

// A stay that nobody tapped has no result, whether the cursor skipped it or it couldn't be reached.
pub proof fn no_result_without_a_tap(log: Logbook, stay: Stay) {
  require every retest in log.retests { retest.stay != stay }
  require every pass in log.passes {
    pass.row != stay.row or pass.skipped.has(stay.column) or every at, call in pass.calls {
      call is none or pass.route(log.pattern).get(at) != some(stay)
    }
  }

  claim log.verdict(stay) is none
}

pub fn Logbook.is_disputed(self, stay: Stay) -> Bool {
  claim result == any one: Call {
    any other: Call {
      one != other and was_called(self, stay, one) and was_called(self, stay, other)
    }
  }

  readings = @readings(stay)
  readings.any(reading => reading.call != readings[0].call)
}

// A row stands or falls by its latest pass, so an old good count can't cover for a new bad one.
pub fn Logbook.row_state(self, row: Row) -> RowState {
  claim (result == :untapped) == (every pass in @passes { pass.row != row })
  claim every at, pass in @passes {
    if pass.row == row and (every later in at + 1..@passes.size { @passes[later].row != row }) {
      if pass.calls.size == pass.route(@pattern).size {
        result == :confirmed
      } else {
        result == :unconfirmed(pass.calls.size, pass.route(@pattern).size)
      }
    }
  }

  latest = @passes.last_where(pass => pass.row == row) else return :untapped
  (calls, stays) = (latest.calls.size, latest.route(@pattern).size)
  if calls == stays { :confirmed } else { :unconfirmed(calls, stays) }
}

// Whether this row's latest pass from this side counted right, in whichever round that was.
pub spec fn was_confirmed_from(log: Logbook, row: Row, side: Side) -> Bool {
  any at, pass in log.passes {
    pass.row == row
      and pass.side == side
      and pass.calls.size == pass.route(log.pattern).size
      and every later in at + 1..log.passes.size {
        log.passes[later].row != row or log.passes[later].side != side
      }
  }
}

fn Logbook.is_confirmed_from(self, row: Row, side: Side) -> Bool {
  claim result == was_confirmed_from(self, row, side)

  latest = @passes.last_where(pass => pass.row == row and pass.side == side) else return false
  latest.surplus(@pattern) == 0
}

pub fn Logbook.unconfirmed_from(self, side: Side) -> List<Row> {
  claim every row: Row {
    result.has(row) == (row < @pattern.rows and not was_confirmed_from(self, row, side))
  }

  var rows = List<Row>()
  for row in 0..@pattern.rows {
    if not @is_confirmed_from(row, side) { rows.push(row) }
  }

  rows
}

pub fn Logbook.row_states(self) -> List<RowState> {
  List.filled_by(@pattern.rows, row => @row_state(row))
}
