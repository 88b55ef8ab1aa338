#!/usr/bin/env node
// The mouse's other buttons, which a page test can't hold down.
import assert from "node:assert/strict"
import { withPage } from "./chromium.mjs"

await withPage(async page => {
  const kept = () => page.read("localStorage.getItem('race-from-the-toe')")
  const keptFibers = async () => JSON.parse(await kept()).plan.fibers.length
  for (const label of ["Rain", "Reset", "Start over"]) await page.click(label)
  const untouched = await kept()

  // A drag with another button edits nothing, though the main one was down when that was pressed.
  for (const tool of ["Cut", "Strip"]) {
    for (const other of ["right", "middle"]) {
      await page.click(tool)
      await page.moveTo(650, 560)
      await page.press("left")
      await page.press(other)
      await page.letGo("left")
      await page.moveTo(650, 820)
      await page.letGo(other)
      assert.equal(await keptFibers(), 83, `${tool} by the ${other} button`)
      assert(await page.isDisabled("Undo") && await kept() === untouched, `${tool} by the ${other} button`)
    }
  }

  await page.click("Cut")
  await page.moveTo(650, 560)
  await page.press("left")
  await page.moveTo(650, 820)
  await page.letGo("left")
  assert.equal(await keptFibers(), 66)
  await page.click("Undo")
  assert.equal(await keptFibers(), 83)
})
