#!/usr/bin/env node
// Saves a snowman's picture as soon as building begins, and compares the downloaded file with the
// finished portrait on the page. result.tests checks that the portrait has all that was collected.
import assert from "node:assert/strict"
import { withBrowser } from "./support/chromium.mjs"

await withBrowser(async browser => {
  const { news, portraits } = await browser.play(buildAndSave)
  assert.equal(news, "The last snowman of the winter stands 316 cm tall.")

  const saved = (await browser.downloaded("the-last-snowman.png")).toString("base64")
  const { compared, still, wrong } = await browser.play(compare, saved, portraits)
  assert.ok(still > 0.9 * compared, "too little of the portrait holds still to compare")
  assert.equal(wrong, 0, "the saved picture has pixels that the finished portrait doesn't")
})

async function buildAndSave(player) {
  await player.roll([10, 13, 93], [61, -21, 12], [91, -33, 11])
  await player.click("Build it now")
  await player.click("Save picture")

  // The page now draws the portrait at the saved picture's size.
  const canvas = document.querySelector("canvas")
  canvas.style.minWidth = canvas.style.maxWidth = "1500px"

  // Building takes 2.55 s, and these frames are from around the moment that the file shows.
  await player.wait(3000)
  const portraits = []
  for (let n = 0; n < 16; n++) {
    portraits.push(canvas.toDataURL().split(",")[1])
    await player.wait(50)
  }

  return { news: document.querySelector(".news").textContent, portraits }
}

// The clouds, the children's arms and the scarf's end keep moving, so this goes by the pixels that
// are the same in all the portraits. It leaves out the saved picture's caption.
async function compare(player, saved, portraits) {
  const pixelsOf = async png => new Uint32Array((await player.pixelsOf(png)).buffer)
  const [file, first, ...later] = await Promise.all([saved, ...portraits].map(pixelsOf))
  const counts = { compared: 0, still: 0, wrong: 0 }
  for (const [at, pixel] of first.entries()) {
    const isInCaption = at % 1500 < 600 && at / 1500 < 150
    if (isInCaption) continue
    counts.compared++
    if (later.some(portrait => portrait[at] !== pixel)) continue
    counts.still++
    if (file[at] !== pixel) counts.wrong++
  }

  return counts
}
