// Plays the page's sound with Web Audio. A browser that has none stays silent.
import browser
import ../rules/stock { Vehicle }
import ./speaker { Hit, Speaker }
import ./timing
import ./voices

const clack_level = 0.55

// `clacks` has a buffer for each vehicle, and every sound is connected to `bus`.
data Rig { context: AudioContext, bus: AudioNode, clacks: List<AudioBuffer> }

var built: Rig? = none
var clock_offset: F64? = none

pub data WebSpeaker {}

pub WebSpeaker is Speaker {
  fn wake(self) { start_audio() }
  fn play(self, hits: [Hit], now: Int) { book(hits, now) }
}

// A resume that the browser didn't allow never ends, so it mustn't block the next.
action start_audio() {
  restart if running

  if @built is none and window.supports("AudioContext") { @built = build_rig() }
  rig = @built else return
  if not rig.is_running() { await rig.context.resume() }
}

fn book(hits: [Hit], now: Int) {
  rig = @built else return

  // What was booked on a stopped clock would all sound together when it started.
  if not rig.is_running() { return }

  offset = timing.clock_offset(@clock_offset, now, rig.context.current_time)
  @clock_offset = offset
  for hit in hits { rig.strike(hit, max(0.0, offset + timing.seconds(hit.time))) }
}

fn build_rig() -> Rig {
  context = AudioContext()

  // Many axles can land together, and the limiter keeps their sum from clipping.
  limiter =
    DynamicsCompressorNode(context, threshold: -4, knee: 0, ratio: 20, attack: 0.001, release: 0.08)
  output = GainNode(context, gain: 0.8)
  limiter.connect(output)
  output.connect(context.destination)
  Rig {
    context,
    bus: limiter,
    clacks: Vehicle.all.map(vehicle => buffer_of(voices.clack(vehicle))),
  }
}

fn buffer_of(samples: [F32]) -> AudioBuffer {
  buffer = AudioBuffer(length: samples.size, sample_rate: voices.sample_rate)
  buffer.copy_to_channel(samples, 0)
  buffer
}

fn Rig.is_running(self) -> Bool { @context.state == :running }

fn Rig.strike(self, hit: Hit, when: F64) {
  source = AudioBufferSourceNode(@context, buffer: @clacks[Int(hit.vehicle)])
  volume = GainNode(@context, gain: clack_level * hit.volume)
  panner = StereoPannerNode(@context, pan: hit.pan)
  source.connect(volume)
  volume.connect(panner)
  panner.connect(@bus)
  source.start(when)
}
