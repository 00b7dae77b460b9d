// What the inspector calls out, and which of several calls counts.
import json { Json }

pub table Call | label: Str {
  sound        | "Sound"
  doubtful     | "Doubtful"
  broken       | "Broken"
}

Call is Json

pub fn worst(calls: [Call]) -> Call? {
  claim (result is none) == calls.is_empty()
  claim if result is some(shown) {
    calls.has(shown) and calls.all(call => Int(call) <= Int(shown))
  }

  // No number of sound calls can outvote a bad one.
  claim if calls.has(:broken) { result == some(Call.broken) }
  claim if calls.has(:doubtful) { result != some(Call.sound) }

  calls.max_by(call => Int(call))
}
