#!/usr/bin/env node
// A late clock is red, and the outcome's gold button is the one to press next.
import assert from "node:assert/strict"
import { withTab } from "./support/chromium.mjs"

const [red, gold] = ["rgb(255, 138, 138)", "rgb(240, 189, 102)"]

await withTab([], async tab => {
  // The text of each match that has this color.
  const colored = (selector, property, color) => tab.run((selector, property, color) =>
    [...document.querySelectorAll(selector)]
      .filter(match => getComputedStyle(match)[property] === color)
      .map(match => match.textContent), selector, property, color)

  await tab.resize(1280, 720)
  await tab.visitAsNewcomer("/?night=monday&storm=2")
  const usual = await tab.run(() => getComputedStyle(document.querySelector(".tally dd")).color)
  await tab.press(...Array(5).fill("Door 2 open"))
  assert.deepEqual(await colored(".tally dd", "color", usual), ["1", "1", "12:05"])
  await tab.press("Door 2 open")
  assert.deepEqual(await colored(".tally dd", "color", red), ["12:06"])
  await tab.press("Chalk Basil’s room", "Knock on 1 door")
  assert.deepEqual(await colored(".outcome button", "backgroundColor", gold), ["On to Tuesday"])

  await tab.visitAsNewcomer("/?night=monday&storm=2")
  await tab.press("Chalk Ada’s room", "Chalk Basil’s room", "Knock on 2 doors")
  assert.deepEqual(await colored(".outcome button", "backgroundColor", gold), ["Another storm"])
})
