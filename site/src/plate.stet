// The whole record of one plate, as it's saved.
import json { Json }
import ./kinds { Kind }
import ./pattern { Stay }
import ./sounding { Sounding }

pub data Details is Json { name: Text, engine: Text = "", inspector: Text = "" }

// The keys of `notes` are the names of stays.
pub data Plate is Json {
  details: Details,
  kind: Kind,
  begun: Moment,
  sounding: Sounding,
  notes: Map<Text, Text> = Map(),
}

pub fn Plate.title(self) -> Text {
  if @details.engine.is_empty() { @details.name } else { "{@details.engine} · {@details.name}" }
}

// A plate that's given no name goes by its kind.
pub fn Details.tidied(self, kind: Kind) -> Details {
  name = if @name.is_blank() { kind.label } else { @name.trim() }
  Details { name, engine: @engine.trim(), inspector: @inspector.trim() }
}

pub fn Plate.note(self, stay: Stay) -> Text { @notes.get(stay.name()) else "" }

pub fn Plate.set_note(edit self, stay: Stay, note: Str) {
  claim identical(self, Plate { ..old self, notes: @notes })
  claim @note(stay) == note
  claim every other: Stay {
    if other != stay { @note(other) == old @note(other) }
  }

  @notes[stay.name()] = note
}
