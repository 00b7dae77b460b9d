// Whether the page speaks and plays tones, and the switches for that.
import json { Json }
import storage
import ./call { Call }
import ./speaker { Speaker }

data Settings is Json { speaks: Bool = true, rings: Bool = true }

live settings = storage.slot("voice", Settings {})

pub fn say(words: Str) {
  if @settings.value.speaks { Speaker.say(words) }
}

pub fn ring(call: Call) {
  if @settings.value.rings { Speaker.ring(call) }
}

pub view VoiceSwitches() {
  <label>
    <input
      type="checkbox"
      role="switch"
      checked={@settings.value.speaks}
      on.change={@settings.change(it => it.speaks = checked)}
    />
    "Voice"
  </label>
  <label>
    <input
      type="checkbox"
      role="switch"
      checked={@settings.value.rings}
      on.change={@settings.change(it => it.rings = checked)}
    />
    "Tones"
  </label>
}
