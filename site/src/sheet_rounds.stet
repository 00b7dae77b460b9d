// The sheet's summary of each round.
import ./logbook { Logbook }

// Both views are always drawn, so this says how much was really tapped from each side.
pub fn round_summaries(log: Logbook) -> List<Text> {
  sides = Map.of(log.passes, pass => (pass.round, pass.side))
  sides.map((round, side) => {
    alone = Logbook {
      pattern: copy log.pattern,
      passes: log.passes.filter(pass => pass.round == round),
    }

    confirmed = alone.row_states().count(state => state == :confirmed)
    "Round {round}, from {side.name}, confirmed {confirmed.with_noun("row", "rows")}."
  })
}
