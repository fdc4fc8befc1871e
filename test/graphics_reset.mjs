#!/usr/bin/env node
// Has the browser lose and restore its canvases. The next frame then has to match, pixel by pixel,
// the one from before.
import assert from "node:assert/strict"
import test from "node:test"
import { withBrowser } from "./support/chromium.mjs"

// A GPU that's drawn in software, so that there's one to crash on any machine.
const gpuFlags = [
  "--enable-gpu", "--use-angle=swiftshader", "--enable-unsafe-swiftshader",
  "--enable-gpu-rasterization", "--ignore-gpu-blocklist",
]

await test("the hill and the portrait come back after the GPU crashes", () =>
  withBrowser(surviveCrashes, gpuFlags))

async function surviveCrashes(browser) {
  const picture = () => browser.playOn(player => player.picture())

  await browser.play(player => player.roll([10, 13, 93], [61, -21, 12]))
  const twoTracks = await picture()
  await resetGraphics(browser)
  assert.ok((await picture()) === twoTracks, "the hill isn't drawn as it was")

  await browser.playOn(player => player.roll([91, -33, 11]))
  const threeTracks = await picture()
  await browser.playOn(player => player.click("Build it now"))
  const portrait = await picture()
  await resetGraphics(browser)
  assert.ok((await picture()) === portrait, "the portrait isn't drawn as it was")

  await browser.playOn(player => player.click("Take back"))
  assert.ok((await picture()) === threeTracks, "the hill behind the portrait isn't whole")
}

// Returns once every canvas that was lost has been restored.
async function resetGraphics(browser) {
  await browser.playOn(player => {
    window.restored = new Promise(resolve => {
      for (const { canvas } of player.pens()) {
        canvas.addEventListener("contextrestored", () => {
          if (!player.pens().some(pen => pen.isContextLost())) resolve()
        })
      }
    })
  })

  await browser.crashGpu()
  await browser.playOn(() => window.restored)
}
