// The whole record of one plate, as it's saved.
import json { Json }
import ./kinds { Kind }
import ./logbook { keeps_work }
import ./pattern { Stay }
import ./sounding { Refusal, Sounding, is_mended }

pub data Details is Json { name: Text, engine: Text = "", inspector: Text = "" }

// The keys of `notes` are the names of stays.
pub data Plate is Json {
  details: Details,
  kind: Kind,
  begun: Moment,
  sounding: Sounding,
  notes: Map<Text, Text> = Map(),
}

pub fn Plate.title(self) -> Text {
  if @details.engine.is_empty() { @details.name } else { "{@details.engine} · {@details.name}" }
}

// A plate that's given no name goes by its kind.
pub fn Details.tidied(self, kind: Kind) -> Details {
  name = if @name.is_blank() { kind.label } else { @name.trim() }
  Details { name, engine: @engine.trim(), inspector: @inspector.trim() }
}

pub fn Plate.note(self, stay: Stay) -> Text { @notes.get(stay.name()) else "" }

pub fn Plate.set_note(edit self, stay: Stay, note: Str) {
  claim identical(self, Plate { ..old self, notes: @notes })
  claim @note(stay) == note
  claim every other: Stay {
    if other != stay { @note(other) == old @note(other) }
  }

  @notes[stay.name()] = note
}

// Why a stay can't be added or removed at this place, if it can't.
pub fn Plate.refusal(self, place: Stay) -> Refusal? {
  spec log = @sounding.log
  claim (result is none)
    == (not @sounding.is_mid_row()
      and place.row < log.pattern.rows
      and place.column < log.pattern.columns
      and if log.pattern.has(place) {
        log.readings(place).is_empty() and @note(place).is_blank() and any other: Stay {
          other.row == place.row and other != place and log.pattern.has(other)
        }
      })

  if @sounding.refusal(place) is some(reason) { return reason }
  if @sounding.log.pattern.has(place) and not @note(place).is_blank() { :noted } else { none }
}

// Adds a stay at a gap, or removes the one that's there.
pub fn Plate.mend(edit self, place: Stay) {
  claim identical(self, Plate { ..old self, sounding: @sounding })
  claim if old @refusal(place) is none {
    is_mended(place, old @sounding, @sounding) and keeps_work(old @sounding.log, @sounding.log)
  } else {
    identical(self, old self)
  }

  if @refusal(place) is none { @sounding.mend(place) }
}
