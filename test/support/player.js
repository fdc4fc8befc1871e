// Runs in the tab before the page does. It takes over the page's frames and records its sound, so
// that both move on only when the player waits, and every run gives the same samples.
{
  // Sound is made in blocks of 128 samples, which at this rate are 5 ms long.
  const sampleRate = 25_600
  const longestRecordingSeconds = 120
  const frameMs = 250

  let nowMs = 0
  let frameRequests = []
  const recorders = []

  window.requestAnimationFrame = callback => frameRequests.push(callback)

  // Every canvas that the page has drawn on, whether or not it's on the page.
  const pens = new Set()
  const { getContext } = HTMLCanvasElement.prototype
  HTMLCanvasElement.prototype.getContext = function (...options) {
    const pen = getContext.apply(this, options)
    pens.add(pen)
    return pen
  }

  // The browser's own Web Audio, with a buffer in place of the loudspeakers.
  window.AudioContext = class extends OfflineAudioContext {
    startMs = nowMs

    constructor() {
      super(1, sampleRate * longestRecordingSeconds, sampleRate)
      recorders.push(this)
    }

    runOn() {
      if (this.recording) super.resume()
      this.recording ??= this.startRendering()
      return this.recording
    }

    catchUp() {
      const paused = super.suspend((nowMs - this.startMs) / 1000)
      this.runOn()
      return paused
    }
  }

  // Each note is an oscillator. The crunch and the gust are noise, and so aren't counted.
  let notesStarted = 0
  const { start } = OscillatorNode.prototype
  OscillatorNode.prototype.start = function (...times) {
    notesStarted++
    return start.apply(this, times)
  }

  const settle = () => scheduler.postTask(() => {}, { priority: "background" })

  function control(name) {
    const controls = [...document.querySelectorAll("button, input")]
    return controls.find(each => (each.ariaLabel ?? each.textContent).trim().startsWith(name))
  }

  window.player = {
    now: () => nowMs,
    pens: () => [...pens],
    notesStarted: () => notesStarted,

    // Draws a frame with no time passing, and returns the picture.
    async picture() {
      for (const callback of frameRequests.splice(0)) callback(nowMs)
      await settle()
      return document.querySelector("canvas").toDataURL()
    },

    // Four bytes for each pixel of a PNG that's in base 64.
    async pixelsOf(png) {
      const bytes = Uint8Array.from(atob(png), letter => letter.charCodeAt(0))
      const bitmap = await createImageBitmap(new Blob([bytes]))
      const pen = new OffscreenCanvas(bitmap.width, bitmap.height).getContext("2d")
      pen.drawImage(bitmap, 0, 0)
      return pen.getImageData(0, 0, bitmap.width, bitmap.height).data
    },

    async open() {
      while (!control("Roll") || frameRequests.length === 0) await settle()
      await this.wait(500)
    },

    // Lets the sound go on, with no frames.
    async listen(ms) {
      nowMs += ms
      await Promise.all(recorders.map(recorder => recorder.catchUp()))
    },

    async wait(ms) {
      for (const endMs = nowMs + ms; nowMs < endMs; ) {
        await this.listen(Math.min(frameMs, endMs - nowMs))
        for (const callback of frameRequests.splice(0)) callback(nowMs)
        await settle()
      }
    },

    async click(name) {
      if (!control(name) || control(name).disabled) throw new Error(`can't click ${name}`)
      control(name).click()
      await settle()
    },

    // `way` is "the button" or "another tab".
    async setMuted(isMuted, way) {
      if (way === "the button") return this.click("Mute")

      // An iframe shares the page's storage, so the page hears of its writes as another tab's.
      const frame = document.body.appendChild(document.createElement("iframe"))
      const heard = new Promise(resolve => addEventListener("storage", resolve, { once: true }))
      frame.contentWindow.localStorage.setItem("muted", isMuted)
      await heard
      frame.remove()
      await settle()
    },

    // Sets the sliders to an aim, which is [Stand, Aim, Push], with a Size if that isn't 10.
    async aim([Stand, Aim, Push, Size = 10]) {
      for (const [name, level] of Object.entries({ Stand, Aim, Push, Size })) {
        control(name).value = level
        control(name).dispatchEvent(new Event("input", { bubbles: true }))
        await settle()
      }
    },

    async launch(aim) {
      await this.aim(aim)
      await this.click("Roll")
    },

    // A move is an aim, or a button's name.
    make(move) {
      return Array.isArray(move) ? this.launch(move) : this.click(move)
    },

    // Throws each ball, and waits for it to stop and for the gust to pass.
    async roll(...aims) {
      for (const aim of aims) {
        await this.launch(aim)
        await this.wait(9000)
      }
    },

    // Ends the recording. For each span, which is [from, to] in ms, gives its loudest sample.
    async peaks(spans) {
      const peaks = spans.map(() => 0)
      for (const recorder of recorders) {
        const samples = (await recorder.runOn()).getChannelData(0)
        const sampleAt = ms => Math.max(0, ((ms - recorder.startMs) * sampleRate) / 1000)
        for (const [n, [from, to]] of spans.entries()) {
          for (const sample of samples.subarray(sampleAt(from), sampleAt(to))) {
            peaks[n] = Math.max(peaks[n], Math.abs(sample))
          }
        }
      }

      return peaks
    },
  }
}
