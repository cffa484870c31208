// Runs in the tab before the page does, and records what would come out of the loudspeaker.
//
// The page's AudioContext is swapped for an offline one, so Chromium's own audio engine renders
// whatever the page has wired up, sample for sample. The page's clock, frames and timers are then
// stepped in time with that rendering. So a slow machine hears just what a fast one does.
{
  // Chromium renders 128 samples at a time, which at this rate is 4 ms. Every wait is a multiple.
  const samplesPerMs = 32
  const longestRecording = 90_000

  let now = 0
  performance.now = () => now

  const timers = new Map()
  let lastTimer = 0
  const addTimer = (due, callback) => (timers.set(++lastTimer, { due, callback }), lastTimer)
  window.setTimeout = (callback, delay = 0) => addTimer(now + delay, callback)
  window.requestAnimationFrame = callback => addTimer(now + 1, () => callback(now))
  window.clearTimeout = window.cancelAnimationFrame = id => timers.delete(id)

  // A busy page gets an event some time after it was made.
  let eventAge = 0
  Object.defineProperty(Event.prototype, "timeStamp", { get: () => now - eventAge })

  const audio = new OfflineAudioContext(1, longestRecording * samplesPerMs, samplesPerMs * 1000)
  window.AudioContext = function () { return audio }
  let rendering

  // The offline context is suspended between frames, so the page is shown this state instead.
  let state = "suspended"
  Object.defineProperty(audio, "state", { get: () => state })
  audio.addEventListener("statechange", event => event.isTrusted && event.stopImmediatePropagation())
  function setState(next) {
    if (next == state) return
    state = next
    queueMicrotask(() => audio.dispatchEvent(new Event("statechange")))
  }

  // A device with a large buffer moves the clock on by a whole one at a time.
  audio.baseLatency = 0
  Object.defineProperty(audio, "currentTime", {
    get() {
      const exact = Reflect.get(BaseAudioContext.prototype, "currentTime", audio)
      return audio.baseLatency ? exact - exact % audio.baseLatency : exact
    },
  })

  // When the audio clock has been running, by the page's clock.
  const spells = []
  const isTicking = () => spells.at(-1)?.end == Infinity
  const audioTimeAt = time => spells.reduce((sum, { start, end }) => sum + Math.max(Math.min(end, time) - start, 0), 0)
  function startSound() {
    spells.push({ start: now, end: Infinity })
    setState("running")
  }

  // As in a strict browser, the audio clock stands still until the page has asked it to resume.
  // Asking doesn't help while the device has stopped the sound.
  let wakingTime = 0
  let hasAsked = false
  audio.resume = async () => {
    if (state == "interrupted") throw new DOMException("The sound is interrupted.", "InvalidStateError")
    if (!hasAsked && spells.length == 0) {
      hasAsked = true
      if (wakingTime == 0) startSound()
      else setTimeout(startSound, wakingTime)
    }
    if (state != "running") await new Promise(resolve => audio.addEventListener("statechange", resolve))
  }

  // On a slow device, the page's clock moves on while it hands over each clop.
  let cueingTime = 0
  const start = AudioBufferSourceNode.prototype.start
  AudioBufferSourceNode.prototype.start = function (...times) {
    start.apply(this, times)
    now += cueingTime
  }

  function keepRendering() {
    if (rendering) OfflineAudioContext.prototype.resume.call(audio)
    else rendering = audio.startRendering()
  }

  // Lets the page finish what it has started.
  const settle = () => new Promise(resolve => {
    const { port1, port2 } = new MessageChannel()
    port1.onmessage = resolve
    port2.postMessage(null)
  })

  // Where the film was in each frame, read from the strip, which slides by a unit every 5 ms.
  const frames = []
  function filmPosition() {
    const transform = document.querySelector(".strip > g")?.getAttribute("transform") ?? "(0"
    return -5 * parseFloat(transform.split("(")[1])
  }

  async function pass(time) {
    if (isTicking()) {
      // Chromium rounds this up to a whole block, so aim just short of the one that's wanted.
      const stopped = audio.suspend((audioTimeAt(now + time) - 0.01) / 1000)
      keepRendering()
      await stopped
    }

    now += time
  }

  async function runFrame(frameLength) {
    await pass(frameLength)
    for (const [id, { due, callback }] of [...timers]) {
      if (due > now || !timers.delete(id)) continue
      callback()
      await settle()
    }

    frames.push({ time: now, film: filmPosition() })
  }

  // Splits a recording at its silences, into [first sample, last sample, peak].
  function findSounds(samples) {
    const sounds = []
    samples.forEach((sample, i) => {
      if (sample == 0) return
      if (sounds.length == 0 || i - sounds.at(-1)[1] > samplesPerMs) sounds.push([i, i, 0])
      const sound = sounds.at(-1)
      sound[1] = i
      sound[2] = Math.max(sound[2], Math.abs(sample))
    })
    return sounds
  }

  // The root mean square of the loudest 20 ms. Unlike the peak, it's high for a sound that's clipped.
  function loudnessOf(samples) {
    const width = 20 * samplesPerMs
    let sum = 0, most = 0
    samples.forEach((sample, i) => {
      sum += sample ** 2 - (samples[i - width] ?? 0) ** 2
      most = Math.max(most, sum)
    })
    return Math.sqrt(most / width)
  }

  function filmPositionAt(time) {
    const next = frames.findIndex(frame => frame.time > time)
    const [before, after] = [frames[next - 1], frames[next]]
    return before.film + (after.film - before.film) * (time - before.time) / (after.time - before.time)
  }

  window.microphone = {
    now: () => now,
    setWakingTime(time) { wakingTime = time },
    setBufferTime(time) { audio.baseLatency = time / 1000 },
    setEventAge(time) { eventAge = time },
    setCueingTime(time) { cueingTime = time },

    // The browser reports a stop as "suspended" or "interrupted", or goes on saying "running".
    stopSound(reported) {
      if (isTicking()) spells.at(-1).end = now
      setState(reported)
    },
    startSound,
    filmPosition,

    waitWithoutFrames: pass,
    async wait(time, frameLength = 20) {
      await settle()
      for (const end = now + time; now < end;) await runFrame(Math.min(frameLength, end - now))
    },

    // Ends the recording. For each sound so far, this gives when it began by the page's clock,
    // where the film was just then, how long it lasted and how loud it was.
    async stop() {
      keepRendering()
      const rendered = (await rendering).getChannelData(0)
      const samples = new Float32Array(now * samplesPerMs)
      for (const { start, end } of spells) {
        const [first, last] = [start, Math.min(end, now)].map(time => audioTimeAt(time) * samplesPerMs)
        samples.set(rendered.subarray(first, last), start * samplesPerMs)
      }

      return findSounds(samples).map(([first, last, peak]) => {
        const time = first / samplesPerMs
        const length = Math.round((last - first) / samplesPerMs)
        const loudness = loudnessOf(samples.subarray(first, last + 1))
        return { time: Math.round(time), film: Math.round(filmPositionAt(time)), length, peak, loudness }
      })
    },
  }
}
