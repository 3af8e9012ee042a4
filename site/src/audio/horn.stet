// The air horn. Each chime is a pair of reeds that are slightly out of tune, so that they beat.
import browser
import ./speaker { Chime }

const reed_level = 0.06
const reed_cents = [-5.0, 5.0]

// Even the quickest tap is a toot of this many seconds.
const shortest_blast = 0.09

pub type Blast { reeds: List<OscillatorNode>, valve: GainNode, began: F64 }

pub fn blow(chime: Chime, context: AudioContext, output: AudioNode) -> Blast {
  now = context.current_time
  lowpass = BiquadFilterNode(context, type: :lowpass, frequency: 2400)
  valve = GainNode(context, gain: 0)
  valve.gain.set_target_at_time(reed_level, now, 0.02)
  lowpass.connect(valve)
  valve.connect(output)

  var reeds = List<OscillatorNode>()
  for cents in reed_cents {
    // A reed starts flat, and comes up to pitch as the pressure builds.
    reed = OscillatorNode(context, type: :sawtooth, frequency: chime.hertz, detune: cents - 90.0)
    reed.detune.set_target_at_time(cents, now, 0.03)
    reed.connect(lowpass)
    reed.start(now)
    reeds.push(reed)
  }

  Blast { reeds, valve, began: now }
}

pub fn Blast.end(self, now: F64) {
  when = max(now, @began + shortest_blast)
  @valve.gain.set_target_at_time(0, when, 0.06)
  for reed in @reeds {
    reed.detune.set_target_at_time(-70, when, 0.12)
    reed.stop(when + 0.6)
  }
}
