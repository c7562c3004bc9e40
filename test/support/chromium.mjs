// Opens the built site in Chromium, for what a page test can't do: force colors and read pixels.
import { spawn } from "node:child_process"
import { once } from "node:events"
import { mkdtempSync, readFile, rmSync } from "node:fs"
import { createServer } from "node:http"
import { tmpdir } from "node:os"
import { extname, join } from "node:path"

const types = { ".html": "text/html", ".js": "text/javascript", ".svg": "image/svg+xml" }

async function serve(site) {
  const server = createServer((request, response) => {
    const file = join(site, request.url === "/" ? "index.html" : request.url)
    readFile(file, (error, body) => {
      response.writeHead(error ? 404 : 200, { "content-type": types[extname(file)] ?? "" }).end(body)
    })
  })
  await once(server.listen(0, "127.0.0.1"), "listening")
  return server
}

// Returns a function that sends one DevTools command, and waits for its answer.
function connect(browser) {
  const waiting = []
  let unread = ""
  browser.stdio[4].setEncoding("utf8").on("data", text => {
    const messages = (unread + text).split("\0")
    unread = messages.pop()
    for (const message of messages.map(it => JSON.parse(it))) waiting[message.id]?.(message)
  })
  return async (method, params, sessionId) => {
    const { error, result } = await new Promise(resolve => {
      const id = waiting.push(resolve) - 1
      browser.stdio[3].write(JSON.stringify({ id, method, params, sessionId }) + "\0")
    })
    if (error) throw new Error(`${method}: ${error.message}`)
    return result
  }
}

function pageOf(send) {
  // Runs a function in the page.
  async function run(code, ...args) {
    const expression = `(${code})(...${JSON.stringify(args)})`
    const answer = await send("Runtime.evaluate", { expression, awaitPromise: true, returnByValue: true })
    if (answer.exceptionDetails) throw new Error(answer.exceptionDetails.exception.description)
    return answer.result.value
  }

  const settle = () => run(async () => {
    await new Promise(done => requestAnimationFrame(() => requestAnimationFrame(done)))
    for (const animation of document.getAnimations()) animation.finish()
  })

  return {
    run,
    resize: (width, height) =>
      send("Emulation.setDeviceMetricsOverride", { width, height, deviceScaleFactor: 1, mobile: false }),

    async click(...names) {
      for (const name of names) {
        await run(name => [...document.querySelectorAll("button")]
          .find(button => (button.ariaLabel ?? button.textContent.trim()) === name).click(), name)
        await settle()
      }
    },

    async goTo(time) {
      await run(time => {
        const slider = document.querySelector("[aria-label='Time of night']")
        slider.value = time
        slider.dispatchEvent(new Event("input", { bubbles: true }))
      }, time)
      await settle()
    },

    // The red, green and blue of each pixel in a box of the document, while these styles are added.
    async pixels(box, styles = "") {
      await run(styles => {
        document.adoptedStyleSheets = [new CSSStyleSheet()]
        document.adoptedStyleSheets[0].replaceSync(styles)
      }, styles)
      await settle()
      const { data } = await send("Page.captureScreenshot", { clip: { ...box, scale: 1 } })
      return run(async png => {
        document.adoptedStyleSheets = []
        const picture = await createImageBitmap(new Blob([Uint8Array.from(atob(png), c => c.charCodeAt(0))]))
        const pen = new OffscreenCanvas(picture.width, picture.height).getContext("2d")
        pen.drawImage(picture, 0, 0)
        const { data } = pen.getImageData(0, 0, picture.width, picture.height)
        return Array.from({ length: data.length / 4 }, (_, i) => [...data.subarray(4 * i, 4 * i + 3)])
      }, data)
    },
  }
}

// Opens the page with these media features, and closes everything once `use` is done with it.
export async function withPage(features, use) {
  const server = await serve(process.env.SITE)
  const profile = mkdtempSync(join(tmpdir(), "chromium-"))
  const browser = spawn(
    process.env.CHROME_PATH ?? process.env.CHROME ?? "chromium",
    ["--headless", "--no-sandbox", "--remote-debugging-pipe", `--user-data-dir=${profile}`],
    { stdio: ["ignore", "ignore", "ignore", "pipe", "pipe"], timeout: 240_000 },
  )
  const closed = once(browser, "close")
  const send = connect(browser)
  try {
    const { targetId } = await send("Target.createTarget", { url: "about:blank" })
    const { sessionId } = await send("Target.attachToTarget", { targetId, flatten: true })
    const sendToPage = (method, params) => send(method, params, sessionId)
    await sendToPage("Emulation.setEmulatedMedia", {
      features: Object.entries(features).map(([name, value]) => ({ name, value })),
    })
    await sendToPage("Page.navigate", { url: `http://127.0.0.1:${server.address().port}/` })
    const page = pageOf(sendToPage)
    await page.run(async () => {
      while (!document.querySelector("main")) await new Promise(done => setTimeout(done, 20))
    })
    await use(page)
  } finally {
    send("Browser.close")
    server.unref().close()
    await closed
    rmSync(profile, { recursive: true, force: true, maxRetries: 5 })
  }
}
