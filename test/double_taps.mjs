#!/usr/bin/env node
// A double click or tap on Rewind only rewinds, however long that takes.
import assert from "node:assert/strict"
import { middleOf, sleep, withChromium } from "./browser/chromium.mjs"

async function openOnTouchScreen(openTab, town) {
  const tab = await openTab()
  await tab.resize(390, 700)
  await tab.send("Emulation.setTouchEmulationEnabled", { enabled: true })
  await tab.send("Emulation.setEmulatedMedia", { features: [{ name: "prefers-reduced-motion", value: "reduce" }] })
  await tab.openTown(town)
  return tab
}

async function reachDeadEnd(tab, keys) {
  for (const key of keys) await tab.press(key)
  await tab.waitFor(".urgent")
  await sleep(600)
  return tab.box(".urgent")
}

// The second press is dated, so that it doesn't matter how long this machine takes.
async function pressTwice(tab, press, point, apart) {
  const at = Date.now()
  const first = press(point, { at })
  await sleep(apart)
  await Promise.all([first, press(point, { at: at + apart, clickCount: 2 })])
  await tab.waitFor("#hint")
  await sleep(1000)
}

const shown = async tab => [(await tab.texts(".tally dd"))[1], ...await tab.texts("#guide")]

// Rewind holds town 227 still for most of a second after the first game, and longer after the other.
async function checkSlowTown(openTab) {
  for (const keys of ["A", "AbBbBaAbBaA"]) {
    const tab = await openOnTouchScreen(openTab, 227)
    await pressTwice(tab, tab.tap, middleOf(await reachDeadEnd(tab, keys)), 150)
    assert.deepEqual(await shown(tab), ["0", "Get each rider to the terrace whose number they wear."])
    await tab.tap(middleOf(await tab.box("#hint")))
    await tab.waitFor(".hinted")
    assert.deepEqual(await shown(tab), ["0", "Add 1 bucket to line B. You can finish in 11 releases."])
    await tab.close()
  }
}

// Town 1 is slowed down here. Its Rewind keeps a release, so any other tool would leave a trace.
async function checkEveryPlace(openTab) {
  const tab = await openOnTouchScreen(openTab, 1)
  for (const key of "aaaA") await tab.press(key)
  const rewound = await shown(tab)
  for (const [width, height] of [[320, 568], [1280, 800]]) {
    await tab.resize(width, height)
    for (const [how, apart, slowness] of [["tap", 150, 0], ["tap", 150, 800], ["tap", 400, 1500], ["click", 150, 800]]) {
      for (const side of ["left", "right"]) {
        const box = await reachDeadEnd(tab, "aaA")
        await tab.run(slowness => document.querySelector(".urgent").addEventListener("click", () => {
          for (const end = performance.now() + slowness; performance.now() < end;);
        }), slowness)

        const point = { ...middleOf(box), x: side == "left" ? box.left + 2 : box.right - 2 }
        await pressTwice(tab, tab[how], point, apart)
        const doing = `${how}s ${apart} ms apart, on the ${side}, ${width} wide and ${slowness} ms slower`
        assert.deepEqual([doing, await shown(tab)], [doing, rewound])
      }
    }
  }
}

const results = await Promise.allSettled([withChromium(checkSlowTown), withChromium(checkEveryPlace)])
for (const { status, reason } of results) if (status == "rejected") throw reason
