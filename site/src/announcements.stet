// What the page says aloud, for an inspector who can't see it.
import ./kinds { Kind }
import ./moves { Move }
import ./sounding { Sounding }
import ./wording { whereabouts }

// B, C, D and E all sound alike from inside a firebox.
const row_words: List<Text> = [
  "Alpha", "Bravo", "Charlie", "Delta", "Echo", "Foxtrot", "Golf", "Hotel", "India", "Juliet",
  "Kilo", "Lima", "Mike", "November", "Oscar", "Papa", "Quebec", "Romeo", "Sierra", "Tango",
  "Uniform", "Victor", "Whiskey", "X-ray", "Yankee", "Zulu",
]

pub fn spoken_place(sounding: Sounding, kind: Kind) -> Text {
  pass = sounding.pass
  row = row_words[pass.row]
  surplus = pass.surplus(sounding.log.pattern)
  match sounding.stage {
    :finished => "Round {pass.round} is over."
    :miscounted if surplus < 0 => "Stop. Row {row} is {-surplus} short."
    :miscounted => "Stop. Row {row} is {surplus} over."
    :tapping if pass.calls.is_empty() => {
      "Row {row}, {(-surplus).with_noun("stay", "stays")}, from the {kind.edge(pass.from)}."
    }
    :tapping if sounding.cursor() is some(stay) =>
      "Row {row}. Next is {whereabouts(sounding.log.pattern, kind, stay, pass.from)}."
    :tapping if surplus == 0 => "End of row {row}."
    :tapping => "{surplus} over."
  }
}

// A sound call gets no words, so that the page keeps quiet while the inspector is listening. A bad
// one is read back, and so is "Can't reach".
pub fn announcement(move: Move, before: Sounding, after: Sounding, kind: Kind) -> Text? {
  if move is :mark(_) { return new_place(before, after, kind) }

  place = spoken_place(after, kind)
  match move {
    :hear(_) if after.stage != :tapping => place
    :hear(some(:sound)) => if after.cursor() is none { place } else { none }
    :hear(call) => {
      words = call?.label else "Out of reach"
      if after.cursor() is none { "{words}. {place}" } else { "{words}." }
    }
    _ if after == before => none
    :end_row if after.stage != :miscounted => "Count agrees. {place}"
    else => place
  }
}

// What's said when a stay has been added or removed.
pub fn with_new_place(news: Str, before: Sounding, after: Sounding, kind: Kind) -> Text {
  if new_place(before, after, kind) is some(place) { "{news} {place}" } else { news }
}

// The inspector is told their place again if a change to the marks or the pattern has altered it.
fn new_place(before: Sounding, after: Sounding, kind: Kind) -> Text? {
  place = spoken_place(after, kind)
  if place == spoken_place(before, kind) { none } else { place }
}
