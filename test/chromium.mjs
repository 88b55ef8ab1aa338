// Opens the built page in Chromium, for what test_tabs can't do. Places are in the world's units.
import { spawn } from "node:child_process"
import { once } from "node:events"
import { mkdtempSync, readFileSync, rmSync } from "node:fs"
import { createServer } from "node:http"
import { tmpdir } from "node:os"
import { extname, join } from "node:path"

const types = { ".html": "text/html", ".js": "text/javascript", ".css": "text/css" }

function serveSite() {
  return createServer((request, response) => {
    const file = request.url === "/" ? "index.html" : request.url
    try {
      const body = readFileSync(join(process.env.SITE, file))
      response.writeHead(200, { "content-type": types[extname(file)] ?? "text/plain" }).end(body)
    } catch {
      response.writeHead(404).end()
    }
  }).listen(0, "127.0.0.1")
}

// Returns a function that sends a DevTools command, and waits for its result.
function connect(browser) {
  const waiting = new Map()
  let unread = "", lastId = 0
  browser.stdio[4].setEncoding("utf8").on("data", text => {
    const messages = (unread + text).split("\0")
    unread = messages.pop()
    for (const message of messages.map(each => JSON.parse(each))) waiting.get(message.id)?.(message)
  })

  return (method, params, sessionId) => new Promise((resolve, reject) => {
    waiting.set(++lastId, ({ result, error }) => error ? reject(Error(error.message)) : resolve(result))
    browser.stdio[3].write(JSON.stringify({ id: lastId, method, params, sessionId }) + "\0")
  })
}

const [width, height, scale] = [1376, 816, 0.8]
const buttonBits = { left: 1, right: 2, middle: 4 }

async function openPage(sendToBrowser, port) {
  const { targetId } = await sendToBrowser("Target.createTarget", { url: "about:blank" })
  const { sessionId } = await sendToBrowser("Target.attachToTarget", { targetId, flatten: true })
  const send = (method, params) => sendToBrowser(method, params, sessionId)
  const read = async expression => {
    const { result, exceptionDetails } =
      await send("Runtime.evaluate", { expression, awaitPromise: true, returnByValue: true })
    if (exceptionDetails) throw Error(result.description)
    return result.value
  }

  const held = new Set()
  let at = { x: 0, y: 0 }
  const mouse = (type, button) => {
    const buttons = [...held].reduce((bits, each) => bits | buttonBits[each], 0)
    return send("Input.dispatchMouseEvent", { type, button, buttons, ...at })
  }

  // Drawing is slow without a real GPU.
  await send("Page.enable")
  await send("Page.addScriptToEvaluateOnNewDocument", {
    source: "for (const name of ['draw', 'drawIndexed']) GPURenderPassEncoder.prototype[name] = () => {}",
  })
  await send("Emulation.setDeviceMetricsOverride", { width, height, deviceScaleFactor: 1, mobile: false })
  await send("Page.navigate", { url: `http://127.0.0.1:${port}/` })
  while (!await read("new Promise(requestAnimationFrame).then(() => !!document.querySelector('.toolbar'))"));

  const button = label => `[...document.querySelectorAll("button")].find(each => each.textContent == "${label}")`
  return {
    read,
    click: (label, times = 1) =>
      read(`for (let k = 0; k < ${times}; k++) ${button(label)}.click(); new Promise(requestAnimationFrame)`),
    isDisabled: label => read(`${button(label)}.disabled`),
    moveTo(x, y) {
      at = { x: x * scale, y: y * scale }
      return mouse("mouseMoved", [...held][0] ?? "none")
    },
    press: name => (held.add(name), mouse("mousePressed", name)),
    letGo: name => (held.delete(name), mouse("mouseReleased", name)),
    // The page isn't told, as when another window has taken the mouse.
    letGoUnheard: name => held.delete(name),
  }
}

export async function withPage(play) {
  const server = serveSite()
  await once(server, "listening")
  const profile = mkdtempSync(join(tmpdir(), "race-"))
  const browser = spawn(process.env.CHROME_PATH ?? process.env.CHROME ?? "chromium", [
    "--headless", "--no-sandbox", "--remote-debugging-pipe", `--user-data-dir=${profile}`,
    "--enable-unsafe-webgpu", "--enable-unsafe-swiftshader", "--use-webgpu-adapter=swiftshader",
    "--enable-features=Vulkan", "--use-vulkan=swiftshader", "--use-angle=swiftshader",
    "--disable-background-networking",
  ], { stdio: ["ignore", "ignore", "ignore", "pipe", "pipe"], timeout: 300_000 })
  const closed = once(browser, "close").then(() => server.close())
  try {
    const page = await openPage(connect(browser), server.address().port)
    await play(page)
    if (await page.read("document.body.innerText.includes('Something went wrong')")) throw Error("the page panicked")
  } finally {
    browser.kill()
    await closed
    rmSync(profile, { recursive: true, force: true, maxRetries: 5 })
  }
}
