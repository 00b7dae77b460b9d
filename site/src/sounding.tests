import ./helpers { marking, names, play, stay, this_visit }

fn after(keys: Str, side: Side = :inside) -> Sounding {
  var sounding = Sounding(Pattern { rows: 3, columns: 3, gaps: Set.of([stay("B2")]) }, side)
  play(edit sounding, keys)
  sounding
}

fn place(sounding: Sounding) -> Text { sounding.cursor()?.name() else "-" }

test "the cursor snakes over the gaps, and waits at each row's end" {
  keys = "sss.ss.sss."
  places = List.filled_by(keys.size, played => place(after(keys[..played])))
  expect places.join(" ") == "A1 A2 A3 - B3 B1 - C1 C2 C3 -"
  expect after(keys).stage == :finished
}

test "from outside, the top left stay is the one with the highest number" {
  expect place(after("", side: :outside)) == "A3"
  expect after("bss.", side: :outside).log.verdict(stay("A3")) == some(Call.broken)
}

test "a miscount stops everything until someone says where to go" {
  var sounding = after(each("ss.", "ssss."))
  stopped = copy sounding
  play(edit sounding, "sss.")
  expect sounding == stopped and sounding.stage == :miscounted

  sounding.go_on()
  expect place(sounding) == "B3"
  expect sounding.log.row_state(0) is :unconfirmed(_, _)
}

test "a row end that's pressed twice ends one row" { expect after("sss..") == after("sss.") }

test "taking back stops at the start of the last row that was ended" {
  var sounding = after("sss.sb.")
  sounding.take_back(this_visit)
  expect sounding == after("sss.sb")
  for _ in 0..9 { sounding.take_back(this_visit) }
  expect place(sounding) == "B3" and sounding.log.row_state(0) == :confirmed
}

test "the cursor comes back for rows that were jumped over, and skips those that are done" {
  var sounding = after("sss.")
  sounding.go_to(2, :low)
  play(edit sounding, "sss.")
  expect place(sounding) == "B3"
}

test "an empty round changes sides without using up a number" {
  var sounding = after("sss.")
  sounding.begin_round(:inside)
  sounding.begin_round(:outside)
  expect sounding.pass.round == 2 and place(sounding) == "A3"
}

fn marked(sounding: Sounding, side: Side) -> Text {
  names(sounding.log.pattern.places().filter(it => sounding.out_of_reach.has(it, side)))
}

test "a block has the stays between any two opposite corners, from just the chosen sides" {
  var sounding = after("")
  sounding.mark(marking(each("A2 B3", "B3 A2", "A3 B2", "B2 A3"), [:outside]))
  expect marked(sounding, :outside) == "A2 A3 B3" and marked(sounding, :inside) == ""

  sounding.mark(marking("A3 C3", [:inside]))
  sounding.mark(marking("B3", Side.all, is_marked: false))
  expect marked(sounding, :outside) == "A2 A3" and marked(sounding, :inside) == "A3 C3"
}

test "a corner outside the grid is refused, and so is any change in an open row" {
  (keys, corners) = each(("sss.", "A1 D3"), ("sss.", "A4 A1"), ("sss.s", "C1"))
  var sounding = after(keys)
  sounding.mark(marking(corners, [:outside]))
  expect sounding == after(keys)
}

test "a change of marks settles the latest row end or retest" {
  var sounding = after("sss.")
  if each(true, false) {
    sounding.retest(Retest { stay: stay("A1"), side: :inside, call: :broken }, this_visit)
  }

  sounding.mark(marking("C1", [:outside], is_marked: each(true, false)))
  expect not sounding.can_take_back(this_visit)
  expect not sounding.can_take_back_retest(stay("A1"), this_visit)
}

test "the cursor skips a row with nothing in reach without changing ends, and can't be sent there" {
  var sounding = after("")
  sounding.mark(marking("A1 A3", [:inside]))
  expect place(sounding) == "B1"
  sounding.go_to(0, :high)
  expect place(sounding) == "B1"

  sounding.begin_round(:outside)
  expect place(sounding) == "A3"
  sounding.begin_round(:inside)
  play(edit sounding, "ss.")
  expect place(sounding) == "C3"

  sounding.mark(marking("A2", [:inside], is_marked: false))
  play(edit sounding, "sss.")
  expect place(sounding) == "A2"
}

test "a round with no row left in reach is over, and stays over when a mark is cleared" {
  var sounding = after(each("", "sss."))
  sounding.mark(marking("A1 C3", Side.all))
  expect sounding.stage == :finished
  sounding.begin_round(:outside)
  expect sounding.stage == :finished

  sounding.mark(marking("C2", [:outside], is_marked: false))
  expect sounding.stage == :finished
  sounding.go_to(2, :low)
  expect place(sounding) == "C2"
}

test "a row that counts right marks the stays that couldn't be reached, until it's taken back" {
  var sounding = after("", side: :outside)
  sounding.mark(marking("A2", [:outside]))
  sounding.mark(marking("A3", [:inside]))
  play(edit sounding, "0b")
  open = copy sounding
  play(edit sounding, ".")
  expect marked(sounding, :outside) == "A2 A3" and marked(sounding, :inside) == "A3"
  expect sounding.log.verdict(stay("A3")) is none and sounding.log.row_state(0) == :confirmed

  sounding.take_back(this_visit)
  expect sounding.out_of_reach == open.out_of_reach and sounding.pass == open.pass
}

test "a row that's open or miscounted marks nothing" {
  expect after(each("s0s", "s0.", "s0s0.")).out_of_reach == OutOfReach {}
}

test "a round's progress has the stays that it tapped, and none from a miscount or another round" {
  var sounding = after("sss.ss.sss.")
  sounding.mark(marking("A2", [:outside]))
  sounding.begin_round(:outside)
  expect sounding.progress().size == 0

  play(edit sounding, "sb.s.")
  expect sounding.progress() == Set.of([stay("A1"), stay("A3")])
  sounding.go_on()
  play(edit sounding, "0d")
  expect sounding.progress() == Set.of([stay("A1"), stay("A3"), stay("C2")])
}

type Place = Int where 0 <= it < 3

type Step =
  | tap(Call?)
  | finish_row(Call?)
  | end_row
  | go_on
  | go_to(u8, End)
  | begin(Side)
  | mark(Side, Place, Place, Place, Bool)

test "a stay's tests are the calls made while the cursor was on it, in rows that counted right" (
  steps: List<Step>,
) {
  var sounding = after("")
  var heard = List<(Stay?, Call?)>(), kept = List<(Stay?, Call?)>()
  for step in steps {
    match step {
      :tap(call) => {
        if sounding.stage == :tapping { heard.push((sounding.cursor(), call)) }
        sounding.hear(call)
      }
      :finish_row(call) => while sounding.cursor() is not none {
        heard.push((sounding.cursor(), call))
        sounding.hear(call)
      }
      :end_row => {
        if sounding.cursor() is none and heard.all(it => it.0 is not none) { kept.extend(heard) }
        heard.clear()
        sounding.end_row(this_visit)
      }
      :go_on => sounding.go_on()
      :go_to(row, from) => sounding.go_to(Int(row % 4), from)
      :begin(side) => sounding.begin_round(side)
      :mark(side, row, low, high, is_marked) => {
        (corner, opposite) = (Stay { row, column: low }, Stay { row, column: high })
        sounding.mark(Marking { sides: [side], corner, opposite, is_marked })
      }
    }

    if sounding.cursor() is some(next) {
      expect not sounding.out_of_reach.has(next, sounding.pass.side)
    }
  }

  for tapped in sounding.log.pattern.stays() {
    expected = kept.filter(it => it.0 == some(tapped)).filter_map(it => it.1)
    expect sounding.log.readings(tapped).map(it => it.call) == expected
  }
}
