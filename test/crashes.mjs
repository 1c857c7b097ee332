#!/usr/bin/env node
// Kills a real browser in the middle of a game, and opens it again.
import { setTimeout as sleep } from "node:timers/promises"
import { test } from "./chromium.mjs"

const dry_years = ".mark-dry_patch .date b"

async function crash(browser) {
  await sleep(2000)
  await browser.kill()
  return browser.open()
}

await test("Monday's and Tuesday's dry corrections outlast a crash", async browser => {
  let tab = await browser.open()
  await tab.press("Open the counter", "Paint it in", "Let it set", "Lock up for the night")
  await tab.press("Paint it in", "Let it set")
  tab = await crash(browser)
  await tab.shows(dry_years, ["1929", "1931", "1958"])
  await tab.shows(".today", ["Withy Cross Records Office · Tuesday, day 2 of 6"])
  await tab.shows(".counter > footer button", ["Lock up for the night"])
})

await test("a correction that's kept wet is still kept wet after a crash", async browser => {
  let tab = await browser.open()
  await tab.press("Open the counter", "Paint it in", "Keep it wet")
  tab = await crash(browser)
  await tab.shows(".mark-wet_patch .date b", ["1931"])
  await tab.shows(".countdown label:has(:checked)", ["Keep it wet"])
  await sleep(2000)
  await tab.shows("[role=timer]", ["Dries in 2:00"])
})
