import ./pattern { Pattern, Stay }
import ./helpers { this_visit }
import ./plate { Details, Plate }
import ./sheet_warning { warning_lines }
import ./survey { Survey }
import ./work_list { work_items }

// A plate of three rows by three columns, written from the rules for stays that are out of reach
// and for mending a pattern. It ties each call to its stay as it's made, and never works that out
// again.
data Model {
  gaps: Set<Stay> = Set(),
  side: Side = :inside,
  row: Int = 0,
  from: End = :low,
  is_stopped: Bool = false,
  is_over: Bool = false,
  rows_done: Set<Int> = Set(),
  heard: List<(Stay?, Call?)> = [],
  marked: Set<(Stay, Side)> = Set(),
  tests: List<(Stay, Call)> = [],
  is_confirmed: Map<Int, Bool> = Map(),
  unplaced: List<Call> = [],
}

fn Model.stays_in(self, row: Int) -> List<Stay> {
  columns = if @from == :low { [0, 1, 2] } else { [2, 1, 0] }
  columns.map(column => Stay { row, column }).filter(stay => not @gaps.has(stay))
}

fn Model.in_reach(self, row: Int) -> List<Stay> {
  @stays_in(row).filter(stay => not @marked.has((stay, @side)))
}

fn Model.cursor(self) -> Stay? {
  if @is_stopped or @is_over { none } else { @in_reach(@row).get(@heard.size) }
}

fn Model.find_row(edit self) {
  next = [@row, (@row + 1) % 3, (@row + 2) % 3].first_where(
    row => not @rows_done.has(row) and not @in_reach(row).is_empty()
  )
  (@row, @is_over, @is_stopped) = (next else @row, next is none, false)
}

fn Model.turn(edit self) {
  @from = if @from == :low { :high } else { :low }
  @find_row()
}

fn Model.end_row(edit self) {
  is_right = @heard.size == @in_reach(@row).size
  @is_confirmed[@row] = is_right
  @rows_done.add(@row)
  heard = replace(edit @heard, [])
  @is_stopped = true
  if not is_right {
    @unplaced.append(heard.filter_map(it => it.1).filter(call => call != :sound))
    return
  }

  for (at, made) in heard {
    stay = at else panic("a right count has no extra call")
    if made is some(call) { @tests.push((stay, call)) } else { @marked.add((stay, @side)) }
  }

  @turn()
}

fn Model.mark(edit self, marking: Marking) {
  for row in marking.corner.row..=marking.opposite.row {
    for column in marking.opposite.column..=marking.corner.column {
      if @gaps.has(Stay { row, column }) { continue }
      for side in marking.sides {
        key = (Stay { row, column }, side)
        if marking.is_marked { @marked.add(key) } else { _ = @marked.swap_remove(key) }
      }
    }
  }

  if not @is_stopped and not @is_over and @in_reach(@row).is_empty() { @find_row() }
}

fn Model.mend(edit self, place: Stay, edit undo: Model?) {
  if not @heard.is_empty() or @tests.any(it => it.0 == place) or @stays_in(place.row) == [place] {
    return
  }

  if @gaps.has(place) { _ = @gaps.swap_remove(place) } else { @gaps.add(place) }
  for side in Side.all { _ = @marked.swap_remove((place, side)) }
  undo = none
  if not @is_stopped and not @is_over and @in_reach(@row).is_empty() { @find_row() }
}

// `undo` is the model as it was before a row end that can still be taken back.
fn Model.make(edit self, move: Move, edit undo: Model?) {
  is_open = not @heard.is_empty()
  match move {
    :hear(call) if not @is_stopped and not @is_over => {
      @heard.push((@cursor(), call))
      undo = none
    }
    :take_back if is_open => _ = @heard.pop()
    :take_back => if undo.take() is some(earlier) { self = earlier }
    :end_row if is_open => {
      undo = some(copy self)
      @end_row()
    }
    :go_on if @is_stopped => @turn()
    :go_to(row, from) if not is_open and not @in_reach(row).is_empty() => {
      (@row, @from, @is_stopped, @is_over) = (row, from, false, false)
      undo = none
    }
    :begin_round(side) if not is_open => {
      (@side, @row, @from) = (side, 0, if side == :inside { :low } else { :high })
      @rows_done = Set()
      @find_row()
      undo = none
    }
    :mark(marking) if not is_open => {
      @mark(marking)
      undo = none
    }
    else => {}
  }
}

type Place = Int where 0 <= it < 3

type Step =
  | tap(Call?)
  | tap_row(Call?, Call?)
  | end_row
  | take_back
  | go_on
  | go_to(Place, End)
  | begin(Side)
  | mark(Place, Place, Side?, Bool)
  | mark_row(Place, Side?)
  | mend(Place, Place)

fn marking_of(corner: Stay, opposite: Stay, side: Side?, is_marked: Bool) -> Move {
  :mark(Marking {
    sides: if side is some(one) { [one] } else { Side.all },
    corner,
    opposite,
    is_marked,
  })
}

fn moves_for(step: Step, model: Model) -> List<Move> {
  match step {
    :tap(call) => [:hear(call)]
    :tap_row(first, rest) => {
      left = max(model.in_reach(model.row).size - model.heard.size, 0)
      List.filled_by(left, at => Move.hear(if at == 0 { first } else { rest })) + [Move.end_row]
    }
    :end_row => [:end_row]
    :take_back => [:take_back]
    :go_on => [:go_on]
    :go_to(row, from) => [:go_to(row, from)]
    :begin(side) => [:begin_round(side)]
    :mark(row, column, side, is_marked) => [
      marking_of(Stay { row, column }, Stay { row: min(row + 1, 2), column }, side, is_marked),
    ]
    :mark_row(row, side) => [
      marking_of(Stay { row, column: 2 }, Stay { row, column: 0 }, side, true),
    ]
    :mend(_, _) => []
  }
}

fn check_sheet(sounding: Sounding, model: Model) {
  plate = Plate { details: Details { name: "Test" }, kind: :other, begun: Clock.now(), sounding }
  survey = Survey(sounding)
  untested = sounding.log.pattern.stays().filter(stay => not model.tests.any(it => it.0 == stay))
  hidden = untested.filter(stay => Side.all.all(side => model.marked.has((stay, side))))
  expect work_items(plate, survey).filter(it => it.call is none).map(it => it.place)
    == hidden.map(it => it.name())

  in_open_row = model.heard.filter_map(it => it.1).filter(call => call != :sound)
  expect survey.strays.map(it => it.call) == model.unplaced + in_open_row
  for stray in survey.strays {
    expect not stray.near.is_empty() and stray.near.all(it => model.stays_in(stray.row).has(it))
  }

  lines = warning_lines(plate.sounding, survey)
  owed = untested.filter(it => not hidden.has(it) and model.is_confirmed.get(it.row) == true)
  if owed.is_empty() {
    expect not lines.any(line => line.starts_with("Still"))
  } else {
    expect lines.last() == "Still to tap: {owed.map(it => it.name()).join(", ")}."
  }

  expect not lines.is_empty() or untested == hidden
}

test "the cursor, the marks, the tests and the sheet agree with a plain model" (steps: List<Step>) {
  var sounding = Sounding(Pattern { rows: 3, columns: 3 }, :inside)
  var model = Model {}, undo: Model? = none
  for step in steps {
    if step is :mend(row, column) {
      sounding.mend(Stay { row, column })
      model.mend(Stay { row, column }, edit undo)
      expect sounding.cursor() == model.cursor() and (sounding.stage == :finished) == model.is_over
    }

    for move in moves_for(step, model) {
      move.apply(edit sounding, this_visit)
      model.make(move, edit undo)
      expect sounding.cursor() == model.cursor() and (sounding.stage == :finished) == model.is_over
    }

    for stay in sounding.log.pattern.places() {
      expect sounding.log.pattern.has(stay) == not model.gaps.has(stay)
      expect sounding.log.readings(stay).map(it => it.call)
        == model.tests.filter(it => it.0 == stay).map(it => it.1)
      expect Side.all.all(
        side => sounding.out_of_reach.has(stay, side) == model.marked.has((stay, side))
      )
      expect (sounding.log.row_state(stay.row) == :confirmed)
        == (model.is_confirmed.get(stay.row) == true)
    }

    check_sheet(sounding, model)
  }
}
