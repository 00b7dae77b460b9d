test "a copy of a plate has just its pattern, whatever was changed by hand" (draft: Draft) {
  expect Draft.like(draft.plate(Clock.now())).pattern() == draft.pattern()
}
