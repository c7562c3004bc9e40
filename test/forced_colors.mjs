#!/usr/bin/env node
// Looks at the page's pixels in forced colors (high contrast), in a light scheme and a dark one.
import { withPage } from "./support/chromium.mjs"

// What WCAG asks of the parts of a diagram.
const leastContrast = 3

function luminance(pixel) {
  const [r, g, b] = pixel.map(n => n <= 10 ? n / 3294.6 : ((n / 255 + 0.055) / 1.055) ** 2.4)
  return 0.2126 * r + 0.7152 * g + 0.0722 * b + 0.05
}

const contrast = (a, b) => Math.max(luminance(a) / luminance(b), luminance(b) / luminance(a))
const differ = (before, after) => before.some((it, i) => contrast(it, after[i]) >= leastContrast)
const hide = selector => `${selector} { visibility: hidden !important }`

// The whole pixels that the first match covers, less `inset` on each side.
const boxOf = (page, selector, inset = 0) => page.run((selector, inset) => {
  const { left, top, right, bottom } = document.querySelector(selector).getBoundingClientRect()
  const [x, y] = [Math.floor(left + scrollX + inset), Math.floor(top + scrollY + inset)]
  return { x, y, width: Math.ceil(right + scrollX - inset) - x, height: Math.ceil(bottom + scrollY - inset) - y }
}, selector, inset)

// Whether hiding it makes a clear difference.
async function shows(page, selector, inset = 0) {
  const box = await boxOf(page, selector, inset)
  return differ(await page.pixels(box), await page.pixels(box, hide(selector)))
}

async function checkConspiracy(page, expect) {
  await page.click("Conspiracy")
  await page.goTo(20_000)
  for (const step of [".step.majority", ".step:not(.majority)"]) {
    expect(await shows(page, step), `${step} shows`)
  }

  expect(await shows(page, ".best", 4), "the solid range is filled")
  const inside = await boxOf(page, ".possible", 4)
  const [outline, bare] = [await page.pixels(inside, hide(".best")), await page.pixels(inside, hide("#result .bar"))]
  expect(!differ(outline, bare), "the outlined range isn't filled")

  for (const lane of [".filing:nth-child(12)", "dialog"]) {
    if (lane === "dialog") await page.click("State v. Okafor: Late, miscalled")
    const lefts = []
    for (const mark of [".arrival", ".deadline", ".range"]) {
      expect(await shows(page, `${lane} ${mark}`), `${lane} ${mark} shows`)
      lefts.push((await boxOf(page, `${lane} ${mark}`)).x)
    }

    expect(lefts[0] < lefts[1] && lefts[1] < lefts[2], `midnight is between the dot and the bar in ${lane}`)
  }

  await page.click("Close")
}

// Finds one of each kind of mark that the diagrams are drawing, whatever it is. That's any element
// in them with nothing inside it, and any ::before or ::after.
const findMarks = page => page.run(() => {
  const marks = new Map()
  document.querySelectorAll(".track, .track *, .chart svg *").forEach((element, i) => {
    element.dataset.mark = i
    const kind = [element.localName, ...element.classList].join(".")
    const parts = ["::before", "::after"].filter(it => getComputedStyle(element, it).content !== "none")

    // A bar that's wholly off its axis is only an arrowhead.
    if (!element.hasChildNodes() && element.style.width !== "0%") parts.push("")
    for (const part of parts) marks.set(kind + part, { element: `[data-mark="${i}"]`, part })
  })
  return [...marks]
})

// A mark has to show among the others, and also alone, or it might only be a hole in one of them.
async function checkNewMarks(page, expect, seen) {
  const none = hide(".track *, .track ::before, .track ::after, .track::after, .chart svg *")
  for (const [kind, { element, part }] of await findMarks(page)) {
    if (seen.has(kind)) continue
    seen.add(kind)
    const box = await boxOf(page, element, -10)
    const alone = `${none} :root ${element}${element}${part} { visibility: visible !important }`
    expect(differ(await page.pixels(box), await page.pixels(box, hide(element + part))), `${kind} shows`)
    expect(differ(await page.pixels(box, none), await page.pixels(box, alone)), `${kind} shows alone`)
  }
}

// An unrepaired blackout has ranges that run off their axes, and a review adds the first ranges.
async function checkEveryMark(page, expect) {
  const seen = new Set()
  for (const presses of [["Conspiracy"], ["Blackout"], ["Remove: Public pool", "Remove: State network", "Review verdicts"]]) {
    await page.click(...presses)
    await page.goTo(20_000)
    await checkNewMarks(page, expect, seen)
  }

  expect(seen.has("span.bar.range.runs-before::before") && seen.has("span.bar.first"), "the marks were found")
}

async function checkPlaybackBar(page, expect) {
  await page.resize(1440, 900)
  await page.run(() => scrollTo(0, 450))
  const box = await boxOf(page, ".transport", 5)
  const [over, alone] = [await page.pixels(box), await page.pixels(box, ".servers, .pair { opacity: 0 }")]
  expect(over.every((it, i) => contrast(it, alone[i]) < 1.05), "nothing shows through the playback bar")
}

for (const scheme of ["light", "dark"]) {
  await withPage({ "forced-colors": "active", "prefers-color-scheme": scheme }, async page => {
    function expect(isTrue, what) {
      if (isTrue) return
      console.error(`${scheme}: expected that ${what}`)
      process.exitCode = 1
    }

    await page.resize(1440, 1200)
    await checkConspiracy(page, expect)
    await checkEveryMark(page, expect)
    await checkPlaybackBar(page, expect)
  })
}
