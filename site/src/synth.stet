// The real speaker, which makes every sound from plain tones.
import browser
import ./cues { Cue }
import ./sound { Speaker }

pub data Synth {}

pub Synth is Speaker {
  fn play(self, cue: Cue) { perform(cue) }
}

// A browser allows sound only after a click or a key press, so this is made for the first one.
var audio: AudioContext? = none

fn perform(cue: Cue) {
  if @audio is none and window.supports("AudioContext") { @audio = AudioContext() }
  context = @audio else return
  for tone in tones(cue) { schedule(context, tone) }
}

// A tone glides from one pitch to another as it fades. Its times are in seconds.
data Tone { from_hz: F64, to_hz: F64, delay: F64 = 0.0, length: F64, volume: F64 }

fn tones(cue: Cue) -> List<Tone> {
  match cue {
    :slide => [Tone { from_hz: 190.0, to_hz: 420.0, length: 0.25, volume: 0.12 }]
    :slam => [Tone { from_hz: 170.0, to_hz: 45.0, delay: 0.07, length: 0.22, volume: 0.5 }]
    :drain => [Tone { from_hz: 900.0, to_hz: 140.0, delay: 0.15, length: 0.9, volume: 0.08 }]
    :fill => [Tone { from_hz: 200.0, to_hz: 800.0, delay: 0.15, length: 0.9, volume: 0.08 }]
    :alarm => tune([740.0, 555.0, 740.0, 555.0], 0.11)
    :wilt => tune([330.0, 294.0, 247.0, 196.0], 0.22)
    :fanfare => tune([392.0, 523.0, 659.0, 784.0, 1047.0], 0.13)
  }
}

fn tune(pitches: [F64], beat: F64) -> List<Tone> {
  List.filled_by(pitches.size, i => Tone {
    from_hz: pitches[i],
    to_hz: pitches[i],
    delay: beat * F64(i),
    length: beat * 2.5,
    volume: 0.14,
  })
}

fn schedule(context: AudioContext, tone: Tone) {
  start = context.current_time + tone.delay
  end = start + tone.length
  voice = OscillatorNode(context, type: :triangle)
  voice.frequency.set_value_at_time(tone.from_hz, start)
  voice.frequency.exponential_ramp_to_value_at_time(tone.to_hz, end)
  fade = GainNode(context)
  fade.gain.set_value_at_time(tone.volume, start)
  fade.gain.exponential_ramp_to_value_at_time(0.001, end)
  voice.connect(fade)
  fade.connect(context.destination)
  voice.start(start)
  voice.stop(end)
}
