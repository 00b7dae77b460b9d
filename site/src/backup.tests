import ./example { example_plate }

test "a plate reads back as it was" {
  var plate = example_plate(Clock.now())
  plate.notes["B15"] = "A \"dull\" note"
  expect read(write(plate)) == plate
}

test "a file that contradicts itself is refused" {
  (good, bad) = each(
    (`"rows":10`, `"rows":6`),
    (`"rows":10`, `"rows":27`),
    (`"columns":18`, `"columns":2`),
    (`"broken"`, `"cracked"`),
  )
  expect read(write(example_plate(Clock.now())).replace(good, bad)) is none
}
