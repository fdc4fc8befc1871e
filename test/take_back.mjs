#!/usr/bin/env node
// Plays a hill and takes throws back. The picture then has to match, pixel by pixel, one in
// which only the remaining throws were made.
import assert from "node:assert/strict"
import { withBrowser } from "./support/chromium.mjs"

// Snow is repainted only around the cells that change, which is hardest to get right on a mound.
const attempts = [
  {
    hill: "Molehills",
    aims: [[2, 24, 74], [82, -12, 85], [89, -9, 37], [65, 0, 43], [92, -5, 88], [46, 15, 68], [64, 2, 26]],
    kept: 3,
  },
  {
    hill: "The Knoll",
    aims: [[45, 0, 100], [55, 0, 100], [0, 45, 100], [100, -45, 100], [0, -60, 100], [100, 0, 100]],
    kept: 0,
  },
  {
    hill: "Home Slope",
    aims: [[10, 13, 93, 50], [61, -21, 12, 30], [91, -33, 11, 20], [0, 0, 50, 40], [100, 0, 50, 60]],
    kept: 0,
  },
]

await withBrowser(async browser => {
  for (const { hill, aims, kept } of attempts) {
    const direct = await browser.play(pictureAfter, hill, aims.slice(0, kept), kept)
    const takenBack = await browser.play(pictureAfter, hill, aims, kept)
    assert.ok(takenBack === direct, `${hill} looks different after taking back`)
  }
})

async function pictureAfter(player, hill, aims, kept) {
  await player.click("Mute")
  await player.click(hill)
  await player.roll(...aims)
  if (aims.length > kept) {
    for (let made = aims.length; made > kept; made--) await player.click("Take back")

    // This one is still rolling when it's taken back, so the trace goes and it leaves none.
    await player.click("Roll")
    await player.wait(2000)
    await player.click("Take back")
  }

  // The clouds move with the clock, and the sky takes a while to reach its color.
  await player.aim([50, 0, 50])
  await player.listen(100_000 - player.now())
  await player.wait(30_000)
  return document.querySelector("canvas").toDataURL()
}
