// The page's voice and tones. They're behind a port, so that tests can listen to them.
import browser
import ./call { Call }

pub port Speaker {
  say(words: Str)
  ring(call: Call)
}

// A sound stay rings, and a broken one thuds.
table tone_for(call: Call) -> (F64, F64) {
  :sound    => (1320.0, 0.12)
  :doubtful => (520.0, 0.2)
  :broken   => (190.0, 0.3)
}

// A browser allows sound only after a click or a key press, so this is made for the first tone.
var audio: AudioContext? = none

fn audio_context() -> AudioContext? {
  if @audio is none and window.supports("AudioContext") { @audio = AudioContext() }
  @audio
}

pub data BrowserSpeaker {}

pub BrowserSpeaker is Speaker {
  // Old words are cut off, since a row end that's heard late would itself cause a slip.
  fn say(self, words: Str) {
    if not window.supports("speechSynthesis") { return }
    utterance = SpeechSynthesisUtterance(words)
    utterance.lang = "en"
    window.speech_synthesis.cancel()
    window.speech_synthesis.speak(utterance)
  }

  fn ring(self, call: Call) {
    context = audio_context() else return
    (hertz, seconds) = tone_for(call)
    now = context.current_time
    tone = OscillatorNode(context, frequency: hertz, type: :triangle)
    volume = GainNode(context)
    volume.gain.set_value_at_time(0.25, now)
    volume.gain.exponential_ramp_to_value_at_time(0.001, now + seconds)
    tone.connect(volume)
    volume.connect(context.destination)
    tone.start(now)
    tone.stop(now + seconds)
  }
}
