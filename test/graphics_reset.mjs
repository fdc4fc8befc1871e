#!/usr/bin/env node
// Has the browser lose and restore its canvases. The next frame then has to match the one from before.
import assert from "node:assert/strict"
import test from "node:test"
import { withBrowser } from "./support/chromium.mjs"

// A GPU that's drawn in software, so that there's one to crash on any machine.
const gpuFlags = [
  "--enable-gpu", "--use-angle=swiftshader", "--enable-unsafe-swiftshader",
  "--enable-gpu-rasterization", "--ignore-gpu-blocklist",
]

// A GPU that has just started doesn't always smooth the blades of grass in the same way, which has
// changed a color by up to 13 of its 255 levels. Without a GPU, the pictures have to match exactly.
const smoothingLevels = 32

await test("the hill and the portrait come back after the GPU crashes", () =>
  withBrowser(surviveCrashes, gpuFlags))

await test("the picture comes back whichever canvas is wiped, on any hill that's been opened", () =>
  withBrowser(async browser => {
    for (const moves of [[], ["Molehills", [2, 24, 74]], ["Fir Wood", "Home Slope", [10, 13, 93]]]) {
      const missed = await browser.play(wipeEachCanvas, moves)
      assert.equal(missed, null, `after ${JSON.stringify(moves)}, ${missed} isn't painted again`)
    }
  }))

async function surviveCrashes(browser) {
  const picture = () => browser.playOn(player => player.picture())
  const looksLike = async before =>
    (await browser.playOn(largestDifference, before, await picture())) <= smoothingLevels

  await browser.play(player => player.roll([10, 13, 93], [61, -21, 12]))
  const twoTracks = await picture()
  await resetGraphics(browser)
  assert.ok(await looksLike(twoTracks), "the hill isn't drawn as it was")

  await browser.playOn(player => player.roll([91, -33, 11]))
  const threeTracks = await picture()
  await browser.playOn(player => player.click("Build it now"))
  const portrait = await picture()
  await resetGraphics(browser)
  assert.ok(await looksLike(portrait), "the portrait isn't drawn as it was")

  await browser.playOn(player => player.click("Take back"))
  assert.ok(await looksLike(threeTracks), "the hill behind the portrait isn't whole")
}

async function largestDifference(player, ...pictures) {
  const [a, b] = await Promise.all(pictures.map(url => player.pixelsOf(url.split(",")[1])))
  return a.reduce((largest, level, at) => Math.max(largest, Math.abs(level - b[at])), 0)
}

// Returns once every canvas that was lost has been restored.
async function resetGraphics(browser) {
  await browser.playOn(player => {
    window.restored = new Promise(resolve => {
      for (const { canvas } of player.pens()) {
        canvas.addEventListener("contextrestored", () => {
          if (!player.pens().some(pen => pen.isContextLost())) resolve()
        })
      }
    })
  })

  await browser.crashGpu()
  await browser.playOn(() => window.restored)
}

// A browser may lose just one canvas, such as a layer that isn't on the page. This wipes each as the
// browser would, and names the first that spoils the picture. Any throw is still rolling.
async function wipeEachCanvas(player, moves) {
  for (const move of moves) {
    await player.make(move)
    await player.wait(2000)
  }

  const before = await player.picture()
  async function comesBack(pen) {
    pen.canvas.dispatchEvent(new Event("contextlost"))
    pen.reset()
    pen.canvas.dispatchEvent(new Event("contextrestored"))
    return (await player.picture()) === before
  }

  // The page's own canvas is the first. Painting again may make new layers, so those are counted
  // back from the newest.
  if (!(await comesBack(player.pens()[0]))) return "the page's canvas"
  for (let age = 1, count = player.pens().length; age < count; age++) {
    if (!(await comesBack(player.pens().at(-age)))) return `layer ${age} from the newest`
  }

  return null
}
