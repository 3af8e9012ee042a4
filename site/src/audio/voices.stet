// Synthesizes each vehicle's clack, as a thump from its body, a ring from its wheel and a burst of
// grit. The vehicles are tuned like a drum kit, with the engine as the bass drum.
import math { tau }
import random
import ../rules/stock { Vehicle }

pub const sample_rate = 44_100
const clack_samples = sample_rate / 5

// The pitches are in hertz, and `ring_time` is the seconds in which the ring fades to about a
// third. The ear hears some tones better than others, so each has the `peak` that gives it the same
// A-weighted energy as the engine's. A voice that's retuned needs a new one.
data Voice { thump: F64, ring: F64, ring_time: F64, grit: F64, peak: F64 }

table voice_of(vehicle: Vehicle) -> Voice {
  :engine  => Voice { thump: 62.0, ring: 311.0, ring_time: 0.022, grit: 0.5, peak: 1.0 }
  :tanker  => Voice { thump: 139.0, ring: 622.0, ring_time: 0.055, grit: 0.4, peak: 0.57 }
  :boxcar  => Voice { thump: 117.0, ring: 466.0, ring_time: 0.02, grit: 0.9, peak: 0.81 }
  :ore     => Voice { thump: 156.0, ring: 831.0, ring_time: 0.016, grit: 1.3, peak: 0.78 }
  :caboose => Voice { thump: 185.0, ring: 932.0, ring_time: 0.024, grit: 0.6, peak: 0.56 }
  :logs    => Voice { thump: 104.0, ring: 740.0, ring_time: 0.014, grit: 0.3, peak: 0.91 }
  :hopper  => Voice { thump: 92.0, ring: 415.0, ring_time: 0.03, grit: 1.4, peak: 0.79 }
  :coach   => Voice { thump: 78.0, ring: 554.0, ring_time: 0.018, grit: 0.7, peak: 0.9 }
  :diner   => Voice { thump: 208.0, ring: 1245.0, ring_time: 0.035, grit: 0.8, peak: 0.575 }
}

// A struck steel bar rings at these multiples of its lowest pitch.
const overtones = [1.0, 2.76, 5.4]

// The samples of one clack.
pub fn clack(vehicle: Vehicle) -> List<F32> {
  voice = voice_of(vehicle)
  var rng = random.new(1), noise = 0.0, samples = List<F64>()
  for index in 0..clack_samples {
    time = F64(index) / F64(sample_rate)

    // Following the white noise only part of the way takes the hiss off it.
    noise += 0.45 * (rng.float() * 2.0 - 1.0 - noise)
    grit = 2.0 * voice.grit * noise * (-time / 0.014).exp()
    samples.push(
      (thump(voice, time) + ring(voice.ring, voice.ring_time, time) + grit) * edge_fade(index)
    )
  }

  to_peak(voice.peak, samples)
}

fn to_peak(peak: F64, samples: [F64]) -> List<F32> {
  highest = samples.map(sample => sample.abs()).max() else panic("a clack has samples")
  samples.map(sample => F32(peak * sample / highest))
}

// The pitch starts high and drops at once, as a drum skin's does.
fn thump(voice: Voice, time: F64) -> F64 {
  cycles = voice.thump * (time + 0.015 * (1.0 - (-time / 0.012).exp()))
  (tau * cycles).sin() * (-time / 0.04).exp()
}

fn ring(hertz: F64, ring_time: F64, time: F64) -> F64 {
  overtones.sum(ratio => {
    fade = (-time * ratio.sqrt() / ring_time).exp()
    0.7 * (tau * hertz * ratio * time).sin() * fade / ratio.sqrt()
  })
}

// A sound that began or ended abruptly would add a click of its own.
fn edge_fade(index: Int) -> F64 {
  min(1.0, min(F64(index) / 12.0, F64(clack_samples - 1 - index) / 2000.0))
}

// An accented clack has the bell's voice in place of its vehicle's. That's a ring alone, which is
// no louder than a clack, but is higher than any wheel and lasts for longer. Its note is a B, which
// is in the horn's chord.
const bell_hertz = 1975.5
const bell_ring_time = 0.08
const bell_peak = 0.2277

pub fn bell() -> List<F32> {
  samples = List.filled_by(
    clack_samples,
    index => ring(bell_hertz, bell_ring_time, F64(index) / F64(sample_rate)) * edge_fade(index),
  )

  to_peak(bell_peak, samples)
}

// The brake's burst of air, which does for an open hi-hat.
pub fn hiss() -> List<F32> {
  var rng = random.new(2), last = 0.0, samples = List<F32>()
  for index in 0..sample_rate / 2 {
    time = F64(index) / F64(sample_rate)
    swell = min(1.0, time / 0.005) * (-time / 0.08).exp()

    // The differences between samples keep only the top of the noise.
    noise = rng.float()
    samples.push(F32((noise - last) * swell))
    last = noise
  }

  samples
}
