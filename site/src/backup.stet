// A plate as a file, to keep or to carry to another device.
import json
import ./plate { Plate }

pub fn write(plate: Plate) -> Text { json.encode(plate) }

// Decoding tests the limits and claims of each type, so a damaged file can't get past them.
pub fn read(text: Str) -> Plate? {
  plate = try json.try_decode<Plate>(text)
  if plate.sounding.log.pattern.empty_row() is none { plate } else { none }
}
