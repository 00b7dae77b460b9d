import ./example { example_plate }
import ./helpers { marking, play, stay, this_visit }
import ./logbook { Retest }
import ./pattern { Pattern }
import ./sounding { Sounding, Stage }

test "a plate reads back as it was" {
  var plate = example_plate(Clock.now())
  plate.notes["B15"] = "A \"dull\" note"
  expect read(write(plate)) == plate
}

test "a backup can be made at a miscount, or at the end of a round" {
  (keys, stage) = each(("sbs.", Stage.miscounted), ("sb.", Stage.finished))
  var plate = example_plate(Clock.now())
  plate.sounding = Sounding(Pattern { rows: 1, columns: 2 }, :outside)
  play(edit plate.sounding, keys)
  plate.sounding.retest(Retest { stay: stay("A2"), side: :inside, call: :doubtful }, this_visit)
  expect plate.sounding.stage == stage and read(write(plate)) == plate
}

test "a backup has the marks, even if they leave nothing to tap" {
  var plate = example_plate(Clock.now())
  plate.sounding = Sounding(Pattern { rows: 2, columns: 2 }, :outside)
  plate.sounding.mark(marking("A1", [:inside, :outside]))
  play(edit plate.sounding, "b.")
  plate.sounding.mark(marking(each("B1", "B1 B2"), [:outside]))
  expect read(write(plate)) == plate
}

test "a backup has the calls for stays that couldn't be reached" {
  var plate = example_plate(Clock.now())
  play(edit plate.sounding, "0b00sss.0")
  expect read(write(plate)) == plate
}

test "a file whose cursor doesn't skip the marked stays is refused" {
  var plate = example_plate(Clock.now())
  plate.sounding = Sounding(Pattern { rows: 1, columns: 3 }, :inside)
  plate.sounding.mark(marking("A2", [:inside]))
  expect read(write(plate).replace(`"skipped":[1]`, each(`"skipped":[]`, `"skipped":[0,1]`)))
    is none
}

test "a file that contradicts itself is refused" {
  (good, bad) = each(
    (`"rows":10`, `"rows":6`),
    (`"rows":10`, `"rows":27`),
    (`"columns":18`, `"columns":2`),
    (`"broken"`, `"cracked"`),
    (`"tapping"`, `"finished"`),
    (`"retests":[]`, `"retests":[{"stay":{"row":9,"column":0},"side":"inside","call":"broken"}]`),
  )
  expect read(write(example_plate(Clock.now())).replace(good, bad)) is none
}

test "a file whose rounds are misnumbered is refused" {
  (good, bad) = each((`"round":2`, `"round":9223372036854775807`), (`"round":1`, `"round":3`))
  expect read(write(example_plate(Clock.now())).replace(good, bad)) is none
}

test "a file is refused if a removed stay has a test, or could be given one" {
  (keys, removed, is_read) = each(
    ("s0.s", `"removed":[1]}]`, true),
    ("s0.s", `"removed":[0]}]`, false),
    ("s0.s", `"removed":[1]},"stage"`, false),
    ("s0.", `"removed":[1]}]`, false),
  )
  var plate = example_plate(Clock.now())
  plate.sounding = Sounding(Pattern { rows: 2, columns: 2 }, :inside)
  play(edit plate.sounding, keys)
  file = write(plate).replace("\"removed\":[]" + removed[13..], removed)
  expect file != write(plate) and (read(file) is not none) == is_read
}
