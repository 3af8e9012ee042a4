// Runs in the tab before the page does. It takes over the clocks, so that a run is the same on any
// machine, and gives the page an audio context that records in place of playing. The nodes, and
// the sound that they make, are Chromium's own.
globalThis.studio = (() => {
  const sampleRate = 44_100
  const recordedSeconds = 10

  let pageMs = 0
  let audioMs = 0
  let audioStepMs = 0
  let isAudioStalled = false
  let isAudioRunning = false
  let refusal = null
  let context = null
  let lastFrameId = 0
  const frameCallbacks = new Map()
  const starts = []
  const outputs = new Map()
  const voiceSamples = new Map()
  const voiceEnergies = new Map()

  performance.now = () => pageMs
  window.cancelAnimationFrame = (id) => frameCallbacks.delete(id)
  window.requestAnimationFrame = (callback) => {
    frameCallbacks.set(++lastFrameId, callback)
    return lastFrameId
  }

  window.AudioContext = class extends OfflineAudioContext {
    constructor() {
      super(2, recordedSeconds * sampleRate, sampleRate)
      context = this
    }

    get state() { return isAudioRunning ? "running" : "suspended" }
    get baseLatency() { return audioStepMs / 1000 }
    get currentTime() { return (audioMs - (audioStepMs ? audioMs % audioStepMs : 0)) / 1000 }
    async resume() {
      if (refusal === "never answers") await new Promise(() => {})
      if (refusal === "rejects") throw new DOMException("Not now", "InvalidStateError")
      isAudioRunning = true
    }
  }

  if (location.hash === "#no-web-audio") delete window.AudioContext

  const { connect } = AudioNode.prototype
  AudioNode.prototype.connect = function (target, ...rest) {
    outputs.set(this, [...(outputs.get(this) ?? []), target])
    return connect.call(this, target, ...rest)
  }

  // A sound that's booked for the past starts at once, as it would on a real clock.
  const { start } = AudioBufferSourceNode.prototype
  AudioBufferSourceNode.prototype.start = function (when = 0, ...rest) {
    const time = Math.max(when, audioMs / 1000)
    starts.push({ source: this, time })
    return start.call(this, time, ...rest)
  }

  // The gain and the pan along each way from this node to the loudspeakers.
  function routes(node, gain = 1, pan = 0) {
    if (node === context.destination) return [{ gain, pan }]
    return (outputs.get(node) ?? []).flatMap((next) =>
      routes(next, gain * (node.gain?.value ?? 1), node.pan?.value ?? pan))
  }

  // A voice is a hash of all a sound's samples, so it's the same in every tab, and tests can compare
  // one ride's with another's.
  function voiceOf(buffer) {
    const samples = buffer.getChannelData(0)
    let hash = 0
    for (const bits of new Int32Array(samples.buffer)) hash = Math.imul(hash ^ (hash >>> 15) ^ bits, 16_777_619)
    voiceSamples.set(hash, samples)
    return hash
  }

  // The A curve of IEC 61672, as a ratio of amplitudes.
  function aWeight(hertz) {
    const pole = (at) => hertz ** 2 + at ** 2
    const below = pole(20.6) * Math.sqrt(pole(107.7) * pole(737.9)) * pole(12194)
    return (12194 ** 2 * hertz ** 4) / below
  }

  // The power at each multiple of 5 Hz is found by Goertzel's recurrence.
  function aWeightedEnergy(samples) {
    let energy = 0
    for (let hertz = 5; hertz < sampleRate / 2; hertz += 5) {
      const turn = 2 * Math.cos((2 * Math.PI * hertz) / sampleRate)
      let last = 0
      let older = 0
      for (let i = 0; i < samples.length; i++) {
        const next = samples[i] + turn * last - older
        older = last
        last = next
      }

      energy += (last ** 2 + older ** 2 - turn * last * older) * aWeight(hertz) ** 2
    }

    return energy
  }

  // Lets the page finish what an event or a frame began.
  const settle = () => scheduler.postTask(() => {}, { priority: "background" })

  async function frame(ms) {
    pageMs += ms
    if (isAudioRunning && !isAudioStalled) audioMs += ms
    const due = [...frameCallbacks.values()]
    frameCallbacks.clear()
    for (const callback of due) callback(pageMs)
    await settle()
  }

  // `code` is the key's place, and `key` is what it types, which by default is as on QWERTY.
  async function sendKey(type, code, key = code.at(-1)) {
    const event = new KeyboardEvent(type, { code, key, bubbles: true })
    document.querySelector("main").dispatchEvent(event)
    await settle()
  }

  return {
    async ready() { while (!document.querySelector("main")) await frame(0) },
    keyDown: (code, key) => sendKey("keydown", code, key),
    keyUp: (code, key) => sendKey("keyup", code, key),

    // The letters that are printed on the controls that are being held.
    held: () => [...document.querySelectorAll("[aria-pressed=true] kbd")].map((cap) => cap.textContent),

    async tap(selector) {
      const element = document.querySelector(selector)
      for (const type of ["pointerdown", "pointerup", "click"]) {
        element.dispatchEvent(new PointerEvent(type, { bubbles: true, pointerType: "touch" }))
      }

      await settle()
    },

    // The throttle, the speed, how far the rails have slid, and anything that's said about sound.
    dashboard: () => ({
      notch: document.querySelector("#throttle").value,
      speed: document.querySelector("#speed").textContent,
      rails: document.querySelector("#rails").getAttribute("transform"),
      notices: document.body.innerText.split("\n").filter((line) => /sound|wrong/i.test(line)),
    }),

    // Has a request for sound fail in this way, or succeed if it's null.
    refuseAudio(how) { refusal = how },

    // Has the audio clock read in steps, as a real one does.
    coarsenAudioClock(stepMs) { audioStepMs = stepMs },

    // Stops the audio clock until the page resumes it, as a phone call would.
    interruptAudio() { isAudioRunning = false },

    // Holds the audio clock while it still says that it's running, as a stuck sound device does.
    setAudioStalled(isStalled) { isAudioStalled = isStalled },

    // Lets time pass, with a frame every `frameMs`.
    async wait(ms, frameMs = 20) {
      for (let left = ms; left > 0; left -= frameMs) await frame(Math.min(left, frameMs))
    },

    // Each sound that reaches the loudspeakers, in the order of booking.
    sounds: () => starts.flatMap(({ source, time }) =>
      routes(source).map(({ gain, pan }) => ({ time, voice: voiceOf(source.buffer), gain, pan }))),

    // The A-weighted energy of one of those sounds by itself. It's slow to find, so it isn't listed.
    decibels({ voice, gain }) {
      if (!voiceEnergies.has(voice)) voiceEnergies.set(voice, aWeightedEnergy(voiceSamples.get(voice)))
      return 10 * Math.log10(gain ** 2 * voiceEnergies.get(voice))
    },

    // Renders all that was played. The result measures the sound between two times, in seconds.
    async record() {
      const tape = await context.startRendering()
      const stretch = (channel, from, to) =>
        tape.getChannelData(channel).subarray(from * sampleRate, to * sampleRate)
      const highest = (samples) => samples.reduce((top, it) => Math.max(top, Math.abs(it)), 0)

      return {
        peak: (from, to) => Math.max(highest(stretch(0, from, to)), highest(stretch(1, from, to))),

        // The A-weighted energy of both channels, in decibels.
        loudness: (from, to) =>
          10 * Math.log10(aWeightedEnergy(stretch(0, from, to)) + aWeightedEnergy(stretch(1, from, to))),

        // The amplitude at one pitch.
        strength(hertz, from, to) {
          const samples = stretch(0, from, to)
          const turn = (2 * Math.PI * hertz) / sampleRate
          const along = (wave) => samples.reduce((sum, it, i) => sum + it * wave(turn * i), 0)
          return (2 * Math.hypot(along(Math.sin), along(Math.cos))) / samples.length
        },
      }
    },
  }
})()
