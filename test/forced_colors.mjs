#!/usr/bin/env node
// In high contrast, an earned star is solid and an unearned one is hollow.
import assert from "node:assert/strict"
import { withTab } from "./support/chromium.mjs"

// Reads rows of stars from a picture of the window. A star that doesn't stand out is "?".
async function readStars(picture, selector) {
  const bitmap = await createImageBitmap(new Blob([Uint8Array.from(atob(picture), byte => byte.charCodeAt(0))]))
  const pen = new OffscreenCanvas(bitmap.width, bitmap.height).getContext("2d")
  pen.drawImage(bitmap, 0, 0)

  function read(star) {
    const box = star.getBoundingClientRect()
    const [x, y, side] = [box.x, box.y, box.width].map(length => Math.round(length * devicePixelRatio))
    const { data } = pen.getImageData(x, y, side, side)
    const brightness = pixel => (data[4 * pixel] + data[4 * pixel + 1] + data[4 * pixel + 2]) / 3
    const standsOut = pixel => Math.abs(brightness(pixel) - brightness(0)) > 100
    if (standsOut((side >> 1) * (side + 1))) return "★"
    return Array.from({ length: side * side }, (_, pixel) => pixel).some(standsOut) ? "☆" : "?"
  }

  return [...document.querySelectorAll(selector)].map(row => [...row.querySelectorAll("svg")].map(read).join(""))
}

await withTab([], async tab => {
  async function stars(selector) {
    const { data } = await tab.send("Page.captureScreenshot")
    return tab.run(readStars, data, selector)
  }

  await tab.resize(900, 720, { deviceScaleFactor: 2 })
  for (const theme of ["light", "dark"]) {
    await tab.emulate({ "forced-colors": "active", "prefers-color-scheme": theme, "prefers-reduced-motion": "reduce" })
    await tab.visitAsNewcomer("/?night=monday&storm=2")
    await tab.press("Chalk Ada’s room", "Knock on 1 door")
    assert.deepEqual(await stars(".outcome .stars"), ["☆☆☆"])

    await tab.visitAsNewcomer("/?night=monday&storm=2")
    await tab.press("Chalk Ada’s room", "Chalk Basil’s room", "Knock on 2 doors")
    const week = ["★☆☆", ...Array(6).fill("☆☆☆")]
    assert.deepEqual(await stars(".outcome .stars"), ["★☆☆"])
    assert.deepEqual(await stars(".week .stars"), week)
    await tab.press("Tuesday")
    assert.deepEqual(await stars(".week .stars"), week)

    // Wherever stars are drawn, and however many, they have to show what their label says. Each of
    // these knocks earns one more than the last.
    const knocks = [[{ chalk: 0 }], [{ chalk: 0 }, { chalk: 1 }], [...Array(6).fill({ swing: 0 }), { chalk: 1 }], [{ chalk: 1 }]]
    for (const [best, moves] of knocks.entries()) {
      const entries = [
        { attempt: { night: "tuesday", storm: 1, moves: [] }, best: 3 - best },
        { attempt: { night: "monday", storm: 2, moves: [...moves, "knock"] }, best },
      ]
      await tab.run(diary => { localStorage.diary = diary }, JSON.stringify({ entries }))
      await tab.visit("/")
      const counts = await tab.run(() => [...document.querySelectorAll(".stars")].map(row => parseInt(row.ariaLabel)))
      assert.deepEqual(counts, [best, 3 - best, 0, 0, 0, 0, 0, best])
      assert.deepEqual(await stars(".stars"), counts.map(count => "★".repeat(count).padEnd(3, "☆")))
    }
  }
})
