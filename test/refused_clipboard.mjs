#!/usr/bin/env node
// If the browser won't copy the link, a message gives the whole of it, and stays.
import assert from "node:assert/strict"
import { setTimeout as sleep } from "node:timers/promises"
import { withTab } from "./support/chromium.mjs"

await withTab([], async tab => {
  await tab.resize(1280, 720)
  await tab.sendToBrowser("Browser.setPermission", { permission: { name: "clipboard-write" }, setting: "denied" })
  await tab.visitAsNewcomer("/?night=monday&storm=2")
  await tab.press("Copy a link to this puzzle")
  await tab.until(() => document.querySelector(".toast") !== null)

  // The cross is its Dismiss button.
  const message = `This browser wouldn’t copy the link, which is ${tab.origin}/?night=monday&storm=2×`
  assert.deepEqual(await tab.texts(".toast"), [message])
  await sleep(12_000)
  assert.deepEqual(await tab.texts(".toast"), [message])
})
