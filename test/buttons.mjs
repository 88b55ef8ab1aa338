#!/usr/bin/env node
// The mouse's other buttons, which a page test can't hold down.
import assert from "node:assert/strict"
import { withPage } from "./chromium.mjs"

// Each way to shuffle two lists together that keeps the order of both.
function shuffles(one, other) {
  if (one.length === 0 || other.length === 0) return [[...one, ...other]]
  return [
    ...shuffles(one.slice(1), other).map(rest => [one[0], ...rest]),
    ...shuffles(one, other.slice(1)).map(rest => [other[0], ...rest]),
  ]
}

const click = button => [["press", button], ["letGo", button]]
const orders = [
  ...shuffles(click("left"), click("right")),
  [["press", "left"], ["press", "right"], ["press", "middle"], ["letGo", "left"], ["letGo", "right"], ["letGo", "middle"]],
  [["press", "left"], ["letGoUnheard", "left"]],
]

await withPage(async page => {
  const fibers = "JSON.parse(localStorage.getItem('race-from-the-toe')).plan.fibers"
  const kept = () => page.read(`JSON.stringify(${fibers})`)
  const keptFibers = () => page.read(`${fibers}.length`)
  for (const label of ["Rain", "Reset", "Start over"]) await page.click(label)
  const untouched = await kept()

  // A drag with another button edits nothing, though the main one was down when that was pressed.
  for (const tool of ["Cut", "Strip"]) {
    for (const other of ["right", "middle"]) {
      await page.click(tool)
      await page.moveTo(650, 560)
      await page.press("left")
      await page.press(other)
      await page.letGo("left")
      await page.moveTo(650, 820)
      await page.letGo(other)
      assert.equal(await keptFibers(), 83, `${tool} by the ${other} button`)
      assert(await page.isDisabled("Undo") && await kept() === untouched, `${tool} by the ${other} button`)
    }
  }

  await page.click("Cut")
  await page.moveTo(650, 560)
  await page.press("left")
  await page.moveTo(650, 820)
  await page.letGo("left")
  assert.equal(await keptFibers(), 66)
  await page.click("Undo")
  assert.equal(await keptFibers(), 83)

  // Whatever the buttons do, a tool acts on no movement once the main one is up. What it had done
  // is one edit, which is kept. The world is stepped, so that a rub is felt on a slow machine too.
  await page.click("Pause")
  for (const tool of ["Touch", "Insulate", "Strip", "Fiber", "Blocker", "Cut", "Watch"]) {
    for (const order of orders) {
      const name = `${tool}: ${order.map(step => step.join(" ")).join(", ")}`
      const edits = ["Insulate", "Strip", "Cut"].includes(tool) && order[0][1] === "left"
      let whenLetGo = null
      await page.click(tool)
      await page.moveTo(650, 560)
      for (const [step, button] of order) {
        await page[step](button)
        if (button === "left" && step === "press") await page.moveTo(650, 728)
        if (button === "left" && step !== "press") {
          await page.moveTo(650, 728.5)
          whenLetGo = await kept()
        }

        // This crosses the back leg, rests on the scalp, and ends on a junction.
        if (whenLetGo !== null) {
          await page.moveTo(650, 820)
          await page.moveTo(1056, 53)
          await page.click("Step", 4)
          await page.moveTo(1076, 622)
        }
      }

      assert(await kept() === whenLetGo, `the work changed. ${name}`)
      assert.equal(await page.read("document.querySelector('.sense-touch').textContent"), "Touch", name)
      assert(!edits || whenLetGo !== untouched, `the edit wasn't kept. ${name}`)
      await page.click("Undo")
      assert(await kept() === untouched, `there was more than one edit. ${name}`)
    }
  }

  // The main button's own rub on the scalp is felt in that time.
  await page.click("Touch")
  await page.press("left")
  await page.moveTo(1056, 53)
  await page.click("Step", 4)
  assert.equal(await page.read("document.querySelector('.sense-touch').textContent"), "Touch 0.1 s")
})
