import ./example { example_plate }
import ./helpers { names }

test "the example plate, worked out by hand" {
  survey = Survey(example_plate(Clock.now()).sounding)
  expect survey.clusters.map(it => names(it.stays)) == ["B15 B16 C14 C15 C16", "F3 F4 G3"]
  expect names(survey.suspects.map(it => it.stay)) == "B15 C15 C16 B16 C14 F3 F4 G3 B6 J17"
  expect names(survey.verdicts.filter(it => it.is_disputed).map(it => it.stay)) == "B6 B16 C14 C16"
  expect survey.strays.map(it => names(it.near)) == ["H12 H13"]
  expect Call.all.map(call => survey.count(call)) == [137, 7, 3]
  expect survey.count(none) == 15 and survey.confirmed_rows() == 9
}
