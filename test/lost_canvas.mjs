#!/usr/bin/env node
// When the browser loses its canvases and restores them, the picture comes back by itself.
import assert from "node:assert/strict"
import { setTimeout as sleep } from "node:timers/promises"
import { withTab } from "./support/chromium.mjs"

// Only a canvas that the GPU draws can be lost. This one is drawn in software.
const withGpu = ["--use-angle=swiftshader", "--ignore-gpu-blocklist"]

async function loseAndRestore(tab) {
  await tab.run(() => {
    window.restored = new Set()
    addEventListener("contextrestored", event => restored.add(event.target), true)
  })

  await tab.sendToBrowser("Browser.crashGpuProcess")
  await tab.until(() => restored.size === document.querySelectorAll("canvas").length)
  await Promise.all([sleep(1000), tab.settle()])
}

// The share of each canvas that has paint on it. It reads copies, so the canvases stay on the GPU.
function paintedShares() {
  return Object.fromEntries([...document.querySelectorAll("canvas")].map(canvas => {
    const pen = new OffscreenCanvas(canvas.width, canvas.height).getContext("2d")
    pen.drawImage(canvas, 0, 0)
    const { data } = pen.getImageData(0, 0, canvas.width, canvas.height)
    return [canvas.id, data.filter((byte, at) => at % 4 === 3 && byte > 0).length / (data.length / 4)]
  }))
}

await withTab(withGpu, async tab => {
  await tab.resize(568, 320)
  await tab.visit("/?night=monday&storm=2")
  await tab.press("Ribbon on hook A", "Door 1 open")
  await loseAndRestore(tab)
  assert.equal((await tab.run(paintedShares)).backdrop, 1)
  assert.equal((await tab.texts(".tally dd"))[2], "12:02")
  assert.deepEqual(await tab.texts(".door[aria-pressed=false]"), ["1"])
  assert.deepEqual(await tab.texts(".tag .sr-only"), ["A: Still"])
})

// Every canvas has to come back, each time, whether or not it's painted on every frame. After two
// losses Chromium gives up its GPU, so each pair gets a browser of its own.
for (const motion of ["reduce", "no-preference"]) {
  await withTab(withGpu, async tab => {
    await tab.resize(568, 320)
    await tab.emulate({ "prefers-reduced-motion": motion })
    await tab.visit("/?night=monday&storm=2")
    for (const presses of [["Ribbon on hook A", "Door 1 open", "none"], ["Tuesday", "Chalk Ada’s room"]]) {
      await tab.press(...presses)
      const night = () => tab.run(() => [document.body.innerText, localStorage.diary])
      const [before, nightBefore] = [await tab.run(paintedShares), await night()]
      await loseAndRestore(tab)

      // The snow moves on meanwhile, so it covers a little more or less.
      for (const [id, share] of Object.entries(await tab.run(paintedShares))) {
        assert(Math.abs(share / before[id] - 1) < 0.1, `With motion "${motion}", #${id} went from ${before[id]} to ${share}`)
      }

      assert.deepEqual(await night(), nightBefore)
    }
  })
}
