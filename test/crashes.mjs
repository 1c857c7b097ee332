#!/usr/bin/env node
// Kills a real browser in the middle of a game, and opens it again.
import { setTimeout as sleep } from "node:timers/promises"
import { test } from "./chromium.mjs"

const dry_years = ".mark-dry_patch .date b"

async function crash(browser, first_script) {
  await sleep(2000)
  await browser.kill()
  return browser.open("/", first_script)
}

// Saves Monday's correction as an older page did.
async function save_older_game(browser) {
  const game = `{"moves":[{"paint":"train_held"},"let_dry","go_home"]}`
  const tab = await browser.open("/blank")
  await tab.evaluate(`localStorage.setItem("withy-cross", '${game}')`)
}

await test("Monday's and Tuesday's dry corrections outlast a crash", async browser => {
  let tab = await browser.open()
  await tab.press("Open the counter", "Paint it in", "Let it set", "Lock up for the night")
  await tab.press("Paint it in", "Let it set")
  tab = await crash(browser)
  await tab.shows(dry_years, ["1929", "1931", "1958"])
  await tab.shows(".today", ["Withy Cross Records Office · Tuesday, day 2 of 6"])
  await tab.shows(".counter > footer button", ["Lock up for the night"])
})

await test("a correction that's kept wet is still kept wet after a crash", async browser => {
  let tab = await browser.open()
  await tab.press("Open the counter", "Paint it in", "Keep it wet")
  tab = await crash(browser)
  await tab.shows(".mark-wet_patch .date b", ["1931"])
  await tab.shows(".countdown label:has(:checked)", ["Keep it wet"])
  await sleep(2000)
  await tab.shows("[role=timer]", ["Dries in 2:00"])
})

await test("a promise outlasts a crash, both wet and standing", async browser => {
  let tab = await browser.open()
  await tab.press("Open the counter", "Paint it in", "Ruth", "Give my word")
  tab = await crash(browser)
  await tab.shows(".waiting:has(.has-word) .name", ["Ruth"])
  await tab.press("Let it set")
  tab = await crash(browser)
  await tab.press("Your word")
  await tab.shows(".promises :is(b, .standing)", ["Ruth Sallow", "owed"])
})

// A reload in the instant after a move cuts its copy short. Here the copy is stopped for certain.
await test("a move that was made just as the page reloaded outlasts a crash", async browser => {
  const tab = await browser.open()
  await tab.press("Open the counter", "Paint it in")
  await tab.evaluate("IDBObjectStore.prototype.put = () => { throw new DOMException() }")
  await tab.press("Let it set")
  await tab.evaluate("window.is_stale = true; location.reload()")
  await tab.expect(`"is_stale" in window`, false)
  await tab.shows(dry_years, ["1929", "1931"])
  await (await crash(browser)).shows(dry_years, ["1929", "1931"])
})

await test("an older page's game outlasts a crash as soon as it has been opened", async browser => {
  await save_older_game(browser)
  await (await browser.open()).shows(dry_years, ["1929", "1931"])
  await (await crash(browser)).shows(dry_years, ["1929", "1931"])
})

// Each crash brings back the older page's save, which was removed too lately to be off the disk.
await test("an older page's game doesn't replace what has been played since", async browser => {
  await save_older_game(browser)
  await browser.quit()
  let tab = await browser.open()
  await tab.press("Paint it in", "Let it set", "Lock up for the night")
  tab = await crash(browser)
  await tab.shows(dry_years, ["1929", "1931", "1958"])

  for (let day = 0; day < 4; day++) {
    await tab.press("Say it can’t be done", "Lock up for the night")
  }

  await tab.press("Begin again", "Forget it all")
  tab = await crash(browser)
  await tab.shows(".letter h2", ["To the new clerk"])
  await tab.shows(dry_years, ["1929"])
})

await test("a forgotten week isn't shown after a crash, even for a moment", async browser => {
  let tab = await browser.open()
  await tab.press("Open the counter")
  for (let day = 0; day < 6; day++) {
    await tab.press("Say it can’t be done", "Lock up for the night")
  }

  await browser.quit()
  tab = await browser.open()
  await tab.press("Begin again", "Forget it all")
  tab = await crash(browser, `days = new Set()
    new MutationObserver(() => days.add(document.querySelector(".today")?.textContent))
      .observe(document, { subtree: true, childList: true, characterData: true })`)
  await tab.expect("[...days].filter(Boolean)", ["Withy Cross Records Office · Monday, day 1 of 6"])
})

await test("the game can be played in a browser that refuses all storage", async browser => {
  const tab = await browser.open("/", `for (const name of ["localStorage", "indexedDB"]) {
    Object.defineProperty(window, name, { get() { throw new DOMException("", "SecurityError") } })
  }`)
  await tab.press("Open the counter", "Paint it in", "Let it set", "Lock up for the night")
  await tab.shows(dry_years, ["1929", "1931"])
})

await test("the game can be played in a browser whose disk never answers", async browser => {
  const tab = await browser.open("/", "indexedDB.open = () => new EventTarget()")
  await tab.press("Open the counter", "Paint it in", "Let it set")
  await tab.shows(dry_years, ["1929", "1931"])
})
