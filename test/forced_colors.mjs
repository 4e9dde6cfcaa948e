#!/usr/bin/env node
// In a high-contrast theme, light or dark, the controls can be read. It's measured in the pixels.
import assert from "node:assert/strict"
import { middleOf, sleep, withChromium } from "./browser/chromium.mjs"

// Thin strokes only reach their full color on a sharp screen.
const sharpness = 3

// This runs in the page. It gives the contrast of each word and icon in the controls that are in view.
async function measure(selector, png, sharpness) {
  const picture = await createImageBitmap(new Blob([Uint8Array.from(atob(png), it => it.charCodeAt())]))
  const pen = new OffscreenCanvas(picture.width, picture.height).getContext("2d", { willReadFrequently: true })
  pen.drawImage(picture, 0, 0)

  const linear = level => (level /= 255) <= 0.04045 ? level / 12.92 : ((level + 0.055) / 1.055) ** 2.4
  function contrastIn({ x, y, width, height }) {
    const { data } = pen.getImageData(...[x + 1, y + 1, width - 2, height - 2].map(it => it * sharpness))
    const lights = []
    for (let i = 0; i < data.length; i += 4) {
      lights.push(0.2126 * linear(data[i]) + 0.7152 * linear(data[i + 1]) + 0.0722 * linear(data[i + 2]))
    }

    lights.sort((a, b) => a - b)
    return (lights.at(-1) + 0.05) / (lights[0] + 0.05)
  }

  const found = []
  for (const control of document.querySelectorAll(selector)) {
    const name = control.ariaLabel ?? control.textContent
    for (const icon of control.querySelectorAll("svg:not(.stars svg)")) {
      found.push({ name, part: "icon", box: icon.getBoundingClientRect() })
    }

    const texts = document.createTreeWalker(control, NodeFilter.SHOW_TEXT)
    while (texts.nextNode()) {
      const range = new Range()
      range.selectNode(texts.currentNode)
      found.push({ name, part: texts.currentNode.data, box: range.getBoundingClientRect() })
    }
  }

  return found
    .filter(({ box }) => box.width > 2 && box.bottom <= innerHeight)
    .map(({ name, part, box }) => ({ name, part, contrast: contrastIn(box) }))
}

const faults = []

async function check(tab, where, selector, leastForIcons) {
  await sleep(600)
  const { data } = await tab.send("Page.captureScreenshot")
  const parts = await tab.run(measure, selector, data, sharpness)
  assert.ok(parts.length >= 2, `${where}: there's nothing to read`)
  for (const { name, part, contrast } of parts) {
    if (contrast < (part == "icon" ? leastForIcons : 4.5)) {
      faults.push(`${where}: "${part}" of "${name}" stands out by ${contrast.toFixed(1)} to 1`)
    }
  }
}

async function checkSound(tab, scheme) {
  const sound = "header [aria-pressed]"
  await check(tab, `${scheme}, with the sound on`, `${sound}[aria-pressed=true]`, 4.5)
  for (const [state, isOn] of [["off", false], ["on again", true]]) {
    await tab.click(middleOf(await tab.box(sound)))
    await check(tab, `${scheme}, with the sound ${state}`, `${sound}[aria-pressed=${isOn}]`, 4.5)
  }
}

// Stet's look stops forcing the colors of a control that's pressed, selected or current. So these
// screens have one of each, and every other kind of control too.
async function checkEveryControl(tab, scheme) {
  const controls = ":is(button, a):not(:disabled)"
  for (const key of "aaava") await tab.press(key)
  await check(tab, `${scheme}, in play`, controls, 3)
  await tab.press("b")
  await check(tab, `${scheme}, on another tab`, controls, 3)
  for (const key of "AaaA") await tab.press(key)
  await tab.waitFor(".urgent")
  await check(tab, `${scheme}, in a dead end`, controls, 3)
  for (const key of "ubBaaA") await tab.press(key)
  await tab.waitFor(".finish")
  await check(tab, `${scheme}, at the finish`, controls, 3)
  await tab.click(middleOf(await tab.box("header button")))
  await check(tab, `${scheme}, on the chart`, `dialog ${controls}`, 3)
}

await withChromium(async openTab => {
  for (const scheme of ["light", "dark"]) {
    const tab = await openTab()
    await tab.resize(800, 900, sharpness)
    await tab.send("Emulation.setEmulatedMedia", {
      features: [
        { name: "forced-colors", value: "active" },
        { name: "prefers-color-scheme", value: scheme },
        { name: "prefers-reduced-motion", value: "reduce" },
      ],
    })

    await tab.openTown(1)
    await checkSound(tab, scheme)
    await checkEveryControl(tab, scheme)
    await tab.close()
  }
})

assert.deepEqual(faults, [])
