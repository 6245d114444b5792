#!/usr/bin/env node
// When the browser loses its canvases and restores them, the picture comes back by itself.
import assert from "node:assert/strict"
import { setTimeout as sleep } from "node:timers/promises"
import { withTab } from "./support/chromium.mjs"

// Only a canvas that the GPU draws can be lost. This one is drawn in software.
const withGpu = ["--use-angle=swiftshader", "--ignore-gpu-blocklist"]

async function loseAndRestore(tab) {
  await tab.run(() => {
    window.restored = new Set()
    addEventListener("contextrestored", event => restored.add(event.target), true)
  })

  await tab.sendToBrowser("Browser.crashGpuProcess")
  await tab.until(() => restored.size === document.querySelectorAll("canvas").length)
  await Promise.all([sleep(1000), tab.settle()])
}

// The share of a canvas that has paint on it. It reads a copy, so the canvas stays on the GPU.
function paintedShare(id) {
  const canvas = document.getElementById(id)
  const pen = new OffscreenCanvas(canvas.width, canvas.height).getContext("2d")
  pen.drawImage(canvas, 0, 0)
  const { data } = pen.getImageData(0, 0, canvas.width, canvas.height)
  return data.filter((byte, at) => at % 4 === 3 && byte > 0).length / (data.length / 4)
}

await withTab(withGpu, async tab => {
  await tab.resize(568, 320)
  await tab.visit("/?night=monday&storm=2")
  await tab.press("Ribbon on hook A", "Door 1 open")
  await loseAndRestore(tab)
  assert.equal(await tab.run(paintedShare, "backdrop"), 1)
  assert.equal((await tab.texts(".tally dd"))[2], "12:02")
  assert.deepEqual(await tab.texts(".door[aria-pressed=false]"), ["1"])
  assert.deepEqual(await tab.texts(".tag .sr-only"), ["A: Still"])
})
