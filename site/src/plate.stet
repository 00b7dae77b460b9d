// The whole record of one plate, as it's saved.
import json { Json }
import ./kinds { Kind }
import ./sounding { Sounding }

pub data Details is Json { name: Text, engine: Text = "", inspector: Text = "" }

// The keys of `notes` are the names of stays.
pub data Plate is Json {
  details: Details,
  kind: Kind,
  begun: Moment,
  sounding: Sounding,
  notes: Map<Text, Text> = Map(),
}

pub fn Plate.title(self) -> Text {
  if @details.engine.is_empty() { @details.name } else { "{@details.engine} · {@details.name}" }
}
