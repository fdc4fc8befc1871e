#!/usr/bin/env node
// Plays the built page, and reads the samples that it sends to the loudspeakers.
import assert from "node:assert/strict"
import test from "node:test"
import { withBrowser } from "./support/chromium.mjs"

const audible = 0.01

// Between them, these make every sound: a ball's crunch, a keepsake, a stop in the ring and one
// outside it, the gust, the fanfare and the tune for a puddle.
const games = {
  snowman: [[10, 13, 93], [61, -21, 12], [91, -33, 11], "Build it now"],
  puddle: Array(8).fill([100, 0, 100]),
}

await withBrowser(async browser => {
  await test("each move starts just its own notes", () => eachMoveHasItsNotes(browser))
  await test("Mute stops the fanfare", () => muteStopsTheFanfare(browser))
  for (const [ending, way] of [["snowman", "another tab"], ["puddle", "the button"]]) {
    const game = `on the way to a ${ending}, muting by ${way}`
    await test(`${game} lets no sound begin`, () => aMutedGameIsSilent(browser, ending, way))
    await test(`${game} ends every sound for good`, () => muteEndsEverySound(browser, ending, way))
  }
})

async function eachMoveHasItsNotes(browser) {
  const notesOf = moves => browser.play(async (player, moves) => {
    const counts = []
    for (const move of moves) {
      const before = player.notesStarted()
      await player.make(move)
      await player.wait(9000)
      counts.push(player.notesStarted() - before)
    }

    return counts
  }, moves)

  // A keepsake has two notes, a stop in the ring has two, and the fanfare has six.
  assert.deepEqual(await notesOf([...games.snowman, "Take back", "Take back"]), [4, 4, 4, 6, 0, 0])

  // A stop outside the ring has one, and the puddle's tune has three.
  assert.deepEqual(await notesOf(games.puddle), [1, 1, 1, 1, 1, 1, 1, 1 + 3])
}

async function muteStopsTheFanfare(browser) {
  const [fanfare, restOfFanfare, mutedThrow, unmutedThrow] = await browser.play(async player => {
    await player.roll([10, 13, 93], [61, -21, 12], [91, -33, 11])
    await player.wait(2000)
    const built = player.now()
    await player.click("Build it now")
    await player.wait(500)

    const muted = player.now()
    await player.click("Mute")
    await player.wait(3000)

    const triedAgain = player.now()
    await player.click("Try again")
    await player.roll([10, 13, 93])

    const unmuted = player.now()
    await player.click("Mute")
    await player.roll([61, -21, 12])
    return player.peaks([
      [built, muted], [muted, triedAgain], [triedAgain, unmuted], [unmuted, player.now()],
    ])
  })

  assert.ok(fanfare > audible, "the fanfare doesn't sound")
  assert.equal(mutedThrow, 0, "a muted throw sounds")
  assert.ok(unmutedThrow > audible, "a throw doesn't sound after unmuting")
  assert.equal(restOfFanfare, 0, "the fanfare plays on after Mute")
}

async function aMutedGameIsSilent(browser, ending, way) {
  const [before, during, after] = await browser.play(async (player, moves, way) => {
    await player.roll([50, 0, 50])
    await player.click("Start over")
    await player.wait(3000)

    const muted = player.now()
    await player.setMuted(true, way)
    for (const move of moves) {
      await player.make(move)
      await player.wait(9000)
    }

    const unmuted = player.now()
    await player.setMuted(false, way)
    await player.click("Try again")
    await player.roll([50, 0, 50])
    return player.peaks([[0, muted], [muted, unmuted], [unmuted, player.now()]])
  }, games[ending], way)

  assert.equal(during, 0, "the muted game sounds")
  assert.ok(before > audible && after > audible, "an unmuted throw is silent")
}

// In each quarter of a second, the sound is on for 50 ms, then off for 100, and then on again. Sounds
// begin only at a move or a frame, so what's heard after the first 50 ms has outlasted Mute.
async function muteEndsEverySound(browser, ending, way) {
  const peaks = await browser.play(async (player, moves, way) => {
    const spans = []
    for (const move of moves) {
      await player.make(move)
      for (let frame = 0; frame < 36; frame++) {
        const start = player.now()
        await player.listen(50)
        await player.setMuted(true, way)
        await player.listen(100)
        await player.setMuted(false, way)
        await player.wait(100)
        spans.push([start, start + 50], [start + 50, start + 150], [start + 150, start + 250])
      }
    }

    return player.peaks(spans)
  }, games[ending], way)

  const loudest = part => Math.max(...peaks.filter((_, n) => n % 3 === part))
  const [begun, muted, unmuted] = [0, 1, 2].map(loudest)
  assert.equal(muted, 0, "a sound plays on after muting")
  assert.equal(unmuted, 0, "an old sound comes back after unmuting")
  assert.ok(begun > audible, "nothing new sounds after unmuting")
}
