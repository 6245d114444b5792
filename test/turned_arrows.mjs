#!/usr/bin/env node
// The arrows on the tags and in the notebook turn with the picture.
import assert from "node:assert/strict"
import { withTab } from "./support/chromium.mjs"

// Which way each arrow points on the screen. Its icon points up until it's rotated.
function waysPointed(selector) {
  return [...document.querySelectorAll(`${selector} .arrow svg`)].map(icon => {
    const { x, y } = new DOMPoint(0, -1, 0, 0).matrixTransform(icon.getScreenCTM())
    if (Math.abs(x) > Math.abs(y)) return x > 0 ? "right" : "left"
    return y > 0 ? "down" : "up"
  })
}

await withTab([], async tab => {
  await tab.resize(360, 740)
  await tab.visitAsNewcomer("/?night=wednesday&storm=5")
  await tab.press("Door 5 open", "Ribbon on hook A", "Ribbon on hook B")
  assert.deepEqual(await tab.texts(".tag .sr-only"), ["A: Strong, blowing east", "B: Steady, blowing west"])
  for (const [width, height, ways] of [[360, 740, ["down", "up"]], [1280, 720, ["right", "left"]]]) {
    await tab.resize(width, height)
    await tab.settle()
    for (const place of [".tag", ".notebook"]) assert.deepEqual(await tab.run(waysPointed, place), ways)
  }
})
