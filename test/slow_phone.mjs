#!/usr/bin/env node
// On a phone with a slow processor, a double tap begins a night and makes no move in it.
import assert from "node:assert/strict"
import { setTimeout as sleep } from "node:timers/promises"
import { withTab } from "./support/chromium.mjs"

await withTab([], async tab => {
  await tab.resize(360, 740, { mobile: true })
  await tab.send("Emulation.setTouchEmulationEnabled", { enabled: true })

  // A finger doesn't wait for the page, so neither does this.
  const tap = (x, y) => Promise.all([
    tab.send("Input.dispatchTouchEvent", { type: "touchStart", touchPoints: [{ x, y }] }),
    tab.send("Input.dispatchTouchEvent", { type: "touchEnd", touchPoints: [] }),
  ])

  async function doubleTap(x, y) {
    await tab.send("Emulation.setCPUThrottlingRate", { rate: 4 })
    await Promise.all([tap(x, y), sleep(200).then(() => tap(x, y))])
    await tab.settle()
    await tab.send("Emulation.setCPUThrottlingRate", { rate: 1 })
  }

  await tab.visitAsNewcomer("/?night=sunday&storm=77")
  await tab.press("Door 1 open")
  await tab.visit("/?night=sunday&storm=3")
  await sleep(600)
  const [yes, hook] = [await tab.box("Start the new storm"), await tab.box("Ribbon on hook B")]
  const [x, y] = [hook.x + hook.width / 2, yes.top + 3]
  assert(hook.top < y && y < hook.bottom)
  await doubleTap(x, y)
  assert.deepEqual(await tab.texts(".tally dd"), ["4", "3", "12:00"])
  assert.deepEqual(await tab.latestAttempt(), { night: "sunday", storm: 3, moves: [] })
  await sleep(2000)
  await tap(x, y)
  await tab.settle()
  assert.deepEqual(await tab.texts(".tally dd"), ["4", "2", "12:01"])

  // A door of the new night comes to lie at each of these heights.
  for (const [label, night, height] of [
    ["On to Sunday", "sunday", 225], ["On to Sunday", "sunday", 380],
    ["Another storm", "saturday", 320], ["Another storm", "saturday", 440],
  ]) {
    await tab.visitAsNewcomer("/?night=saturday&storm=2")

    // The notebook makes the page long enough to scroll that far.
    await tab.press("Ribbon on hook A", "Door 1 open", "Door 2 open", "Chalk Ada’s room", "Knock on 1 door")
    const button = await tab.box(label)
    await tab.run(down => scrollBy(0, down), button.y + button.height / 2 - height)
    await tab.settle()
    await doubleTap(button.x + button.width / 2, height)
    const attempt = await tab.latestAttempt()
    assert.deepEqual([attempt.night, attempt.moves], [night, []], `${label}, ${height} pixels down`)
    assert.equal((await tab.texts(".tally dd"))[2], "12:00")
  }

  // However late a double knock's second click comes, it doesn't skip the outcome.
  for (const label of ["On to Tuesday", "Another storm"]) {
    await tab.visitAsNewcomer("/?night=monday&storm=2")
    await tab.press("Chalk Basil’s room", "Knock on 1 door")
    await tab.withButton(label, button => button.scrollIntoView({ block: "center" }))
    const button = await tab.box(label)
    for (const [clickCount, headings] of [[2, ["A perfect round"]], [1, []]]) {
      await sleep(1000)
      const place = { x: button.x + 10, y: button.y + 10, button: "left", clickCount }
      for (const type of ["mousePressed", "mouseReleased"]) await tab.send("Input.dispatchMouseEvent", { type, ...place })
      await tab.settle()
      assert.deepEqual(await tab.texts(".outcome h3"), headings, `${label}, click ${clickCount}`)
    }
  }
})
