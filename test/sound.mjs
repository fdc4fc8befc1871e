#!/usr/bin/env node
// Plays the built page, and reads the samples that it sends to the loudspeakers.
import assert from "node:assert/strict"
import { withBrowser } from "./support/chromium.mjs"

const audible = 0.01

await withBrowser(async browser => {
  await muteStopsTheFanfare(browser)
})

async function muteStopsTheFanfare(browser) {
  const [fanfare, restOfFanfare, mutedThrow, unmutedThrow] = await browser.play(async player => {
    await player.roll([10, 13, 93], [61, -21, 12], [91, -33, 11])
    await player.wait(2000)
    const built = player.now()
    await player.click("Build it now")
    await player.wait(500)

    const muted = player.now()
    await player.click("Mute")
    await player.wait(3000)

    const triedAgain = player.now()
    await player.click("Try again")
    await player.roll([10, 13, 93])

    const unmuted = player.now()
    await player.click("Mute")
    await player.roll([61, -21, 12])
    return player.peaks([
      [built, muted], [muted, triedAgain], [triedAgain, unmuted], [unmuted, player.now()],
    ])
  })

  assert.ok(fanfare > audible, "the fanfare doesn't sound")
  assert.equal(mutedThrow, 0, "a muted throw sounds")
  assert.ok(unmutedThrow > audible, "a throw doesn't sound after unmuting")
  assert.equal(restOfFanfare, 0, "the fanfare plays on after Mute")
}
