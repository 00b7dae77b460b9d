import ./helpers { marking, stay }

test "a copy of a plate has just its pattern, whatever was changed by hand" (draft: Draft) {
  expect Draft.like(draft.plate(Clock.now())).pattern() == draft.pattern()
}

test "a copy keeps the marks of the stays that it still has, and starts at the first in reach" {
  var plate = Draft(:other).plate(Clock.now())
  plate.sounding.mark(marking("A1 A10", [:inside]))
  plate.sounding.mark(marking("B1 B2", [:outside]))
  var draft = Draft.like(plate)
  expect not draft.has_usual_pattern()

  draft.columns = 2
  draft.toggle(stay("B2"))
  sounding = draft.plate(Clock.now()).sounding
  expect sounding.out_of_reach
    == OutOfReach { inside: Set.of([stay("A1"), stay("A2")]), outside: Set.of([stay("B1")]) }
  expect sounding.cursor() == some(stay("B1"))
}
