import ./helpers { pass_on, stay }

fn logbook(passes: [Pass]) -> Logbook {
  Logbook { pattern: Pattern { rows: 2, columns: 4, gaps: Set.of([stay("B2")]) }, passes }
}

fn verdicts(log: Logbook, row: Row) -> Text {
  log.pattern.stays_in(row).map(it => log.verdict(it)?.name else "-").join(" ")
}

test "calls go to stays in the order of the pass, over any gap" {
  log = logbook([pass_on("B", "bds", from: :high)])
  expect verdicts(log, 1) == "sound doubtful broken"
  expect log.verdict(stay("B2")) is none
  expect log.row_state(0) == :untapped and log.row_state(1) == :confirmed
}

test "too few or too many calls confirm nothing" {
  heard = each("s", "ssb", "ssbss")
  log = logbook([pass_on("A", heard)])
  expect verdicts(log, 0) == "- - - -"
  expect log.row_state(0) == :unconfirmed(heard.size, 4)
}

test "only a later pass that counts right confirms a miscounted row" {
  expect logbook([pass_on("A", "sss"), pass_on("A", "ssss")]).row_state(0) == :confirmed

  slipped = logbook([pass_on("A", "sbss"), pass_on("A", "sss")])
  expect slipped.row_state(0) == :unconfirmed(3, 4)
  expect verdicts(slipped, 0) == "sound broken sound sound"
}

test "the worse of two tests is shown, whichever came first, and both are kept" {
  var log = logbook([pass_on("A", "bsds"), pass_on("A", "sbds", from: :high)])
  expect verdicts(log, 0) == "broken doubtful broken sound"
  expect log.is_disputed(stay("A1")) and not log.is_disputed(stay("A4"))

  log.retests.push(Retest { stay: stay("A1"), side: :outside, call: :doubtful })
  expect log.readings(stay("A1")).map(it => it.call) == [:broken, :sound, :doubtful]
  expect verdicts(log, 0) == "broken doubtful broken sound"
}

test "one test that differs makes a dispute, wherever it comes" {
  heard = each("bss", "sbs", "ssb", "bdb")
  log = logbook(List.filled_by(3, at => pass_on("A", "{heard[at..at + 1]}ddd")))
  expect log.is_disputed(stay("A1"))
  expect not log.is_disputed(stay("A2")) and not log.is_disputed(stay("B1"))
}

test "a pass needs a call for each stay that it didn't skip, and gives the others no result" {
  log = logbook([Pass { ..pass_on("A", "bds", from: :high), skipped: [2] }])
  expect verdicts(log, 0) == "sound doubtful - broken" and log.row_state(0) == :confirmed

  over = logbook([Pass { ..pass_on("A", "ssss"), skipped: [2] }])
  expect verdicts(over, 0) == "- - - -" and over.row_state(0) == :unconfirmed(4, 3)
}

test "a pass keeps its route, whichever stays are added and removed after it" (places: List<u8>) {
  var pattern = logbook([]).pattern
  var pass = Pass { ..pass_on("B", "sb", from: :high), skipped: [2] }
  for number in places {
    place = Stay { row: Int(number % 2), column: Int(number / 2 % 4) }
    pass.pin(pattern, place)
    pattern.toggle(place)
    expect pass.route(pattern) == [stay("B4"), stay("B1")]
  }
}
