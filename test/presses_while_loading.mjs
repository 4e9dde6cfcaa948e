#!/usr/bin/env node
// A saved dead end holds the page still while "Laying the tracks…" shows, so whatever is pressed
// then arrives once the town is there. None of it may count.
import assert from "node:assert/strict"
import { middleOf, sleep, withChromium } from "./browser/chromium.mjs"

const games = tab => tab.run(() => JSON.parse(localStorage["water-trams"]).unfinished)

await withChromium(async openTab => {
  const tab = await openTab()
  await tab.resize(1280, 800)
  await tab.send("Emulation.setTouchEmulationEnabled", { enabled: true })
  await tab.openTown(227)
  await tab.press("A")
  await tab.waitFor(".urgent")
  const saved = await games(tab)

  const presses = [..."urhbB"].map(key => [key, at => tab.press(key, { at })])
  for (const control of [".tools button", ".urgent", "#card-1 .bucket", "#line-1 .car.upper"]) {
    const point = middleOf(await tab.box(control))
    presses.push([`a click on ${control}`, at => tab.click(point, { at })])
    presses.push([`a tap on ${control}`, at => tab.tap(point, { at })])
  }

  // The presses are dated, so that it doesn't matter how long this machine takes.
  await tab.openTown(1)
  await tab.click(middleOf(await tab.box("header button")))
  await tab.waitFor("#town-227")
  const whileLoading = await tab.run(() => {
    document.querySelector("#town-227").click()
    return Date.now()
  })

  await tab.waitFor(".urgent")
  for (const focus of ["Towns", "nothing"]) {
    for (const [name, press] of presses) {
      if (focus == "nothing") await tab.run(() => document.activeElement.blur())
      await press(whileLoading)
      await sleep(100)
      assert.deepEqual(await games(tab), saved, `${name} changed the game, with ${focus} focused`)
    }
  }

  await tab.press("u")
  assert.deepEqual(await games(tab), [], "a key that was pressed afterwards didn't count")
})
