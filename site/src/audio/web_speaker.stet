// Plays the page's sound with Web Audio. A browser that has none stays silent.
import browser
import ../rules/stock { Vehicle }
import ./horn { Blast }
import ./speaker { Chime, Hit, Sound, Speaker }
import ./timing { AudioClock }
import ./voices

const clack_level = 0.55
const hiss_level = 0.2

// `clacks` has a buffer for each vehicle, and every sound is connected to `bus`.
data Rig {
  context: AudioContext,
  bus: AudioNode,
  clacks: List<AudioBuffer>,
  bell: AudioBuffer,
  hiss: AudioBuffer,
}

var built: Rig? = none
var clock_offset: F64? = none
var blasts = Map<Chime, Blast>()

pub data WebSpeaker {}

pub WebSpeaker is Speaker {
  fn sound(self) -> Sound { check_sound() }
  fn wake(self) { start_audio() }
  fn play(self, hits: [Hit], now: Int) { book(hits, now) }
  fn allow(self, ms: Size, now: Int) -> Size { pace(ms, now) }
  fn set_horn(self, chimes: [Chime]) { sound_only(chimes) }
  fn hiss(self) { vent_brake() }
}

fn check_sound() -> Sound {
  if @built is some(rig) and rig.is_running() { return :running }
  if window.supports("AudioContext") { :stopped } else { :missing }
}

// A resume that the browser didn't allow may never end, so it mustn't block the next. If it fails
// instead, the sound stays stopped, and the driver asks for another tap.
action start_audio() {
  restart if running

  if @built is none and window.supports("AudioContext") { @built = build_rig() }
  rig = @built else return
  if not rig.is_running() {
    await rig.context.resume() catch _ {}
  }
}

fn book(hits: [Hit], now: Int) {
  rig = @built else return
  first = hits.min_by(hit => hit.time) else return
  offset = timing.clock_offset(@clock_offset, first.time, now, rig.clock())
  @clock_offset = offset
  for hit in hits {
    when = max(0.0, offset + timing.seconds(hit.time))
    voice = if hit.is_accented { rig.bell } else { rig.clacks[Int(hit.vehicle)] }
    rig.play(voice, clack_level * hit.volume, hit.pan, when)
  }
}

fn pace(ms: Size, now: Int) -> Size {
  rig = @built else return ms
  offset = @clock_offset else return ms
  timing.allowed_ms(ms, offset, now, rig.clock())
}

fn sound_only(chimes: [Chime]) {
  rig = @built else return
  for chime in Chime.all {
    if chimes.has(chime) {
      if not @blasts.has(chime) { @blasts[chime] = horn.blow(chime, rig.context, rig.bus) }
    } else if @blasts.swap_remove(chime) is some(blast) {
      blast.end(rig.context.current_time)
    }
  }
}

fn vent_brake() {
  rig = @built else return
  rig.play(rig.hiss, hiss_level, 0.0, rig.context.current_time)
}

fn build_rig() -> Rig {
  context = AudioContext()

  // Many axles can land together, and the limiter keeps their sum from clipping.
  limiter =
    DynamicsCompressorNode(context, threshold: -4, knee: 0, ratio: 20, attack: 0.001, release: 0.08)
  output = GainNode(context, gain: 0.8)
  limiter.connect(output)
  output.connect(context.destination)
  Rig {
    context,
    bus: limiter,
    clacks: Vehicle.all.map(vehicle => buffer_of(voices.clack(vehicle))),
    bell: buffer_of(voices.bell()),
    hiss: buffer_of(voices.hiss()),
  }
}

fn buffer_of(samples: [F32]) -> AudioBuffer {
  buffer = AudioBuffer(length: samples.size, sample_rate: voices.sample_rate)
  buffer.copy_to_channel(samples, 0)
  buffer
}

fn Rig.is_running(self) -> Bool { @context.state == :running }

fn Rig.clock(self) -> AudioClock {
  AudioClock { now: @context.current_time, step: @context.base_latency }
}

fn Rig.play(self, buffer: AudioBuffer, level: F64, pan: F64, when: F64) {
  source = AudioBufferSourceNode(@context, buffer: buffer)
  volume = GainNode(@context, gain: level)
  panner = StereoPannerNode(@context, pan: pan)
  source.connect(volume)
  volume.connect(panner)
  panner.connect(@bus)
  source.start(when)
}
