#!/usr/bin/env node
// Reads the seabed's record as a person would see it, with and without scroll bars that take up room.
import assert from "node:assert/strict";
import { test } from "node:test";
import { withTab } from "./chromium.mjs";

const browsers = { "with scroll bars": [], "without scroll bars": ["--hide-scrollbars"] };

// ## These run in the page

async function pauseAtStart() {
  while (!document.querySelector("[aria-label=Pause]")) await nextFrame();
  document.querySelector("[aria-label=Pause]").click();
}

// Whatever can be read in full just now, and whatever is wider than the box that clips it.
async function look() {
  for (let frame = 0; frame < 3 || document.getAnimations().length > 0; frame++) await nextFrame();
  const record = document.querySelector(".core-log");
  const shows = (element, { left, right, top, bottom }) => [left + 1, right - 1].every(x =>
    [top + 1, bottom - 1].every(y => element.contains(document.elementFromPoint(x, y))));
  const isReadable = element => {
    const range = new Range();
    range.selectNodeContents(element);
    return [...range.getClientRects()].every(box => shows(element, box));
  };

  const all = selector => [...record.querySelectorAll(selector)];
  return {
    words: all("h2, header button, p, th span").filter(isReadable).map(each => each.textContent),
    rows: all("tr:has(.sample)")
      .filter(row => shows(row, row.getBoundingClientRect()) && [...row.cells].every(isReadable))
      .map(row => [...row.cells].map(cell => cell.textContent).join(" ")),
    tooWide: [record, ...all("*")]
      .filter(box => getComputedStyle(box).overflowX !== "visible" && box.scrollWidth > box.clientWidth)
      .map(box => box.className),
  };
}

// ## The tests

async function openRecord(tab, width, height) {
  await tab.resize(width, height);
  await tab.run(() => [...document.querySelectorAll("button")]
    .find(button => button.textContent === "Read the seabed").focus());
  await tab.press("Enter");
}

for (const [name, flags] of Object.entries(browsers)) {
  await test(`${name}, the first figure and its heading show in full`, t => withTab(flags, async tab => {
    await tab.run(pauseAtStart);
    assert.equal(await tab.run(() => innerWidth - document.body.clientWidth), flags.length ? 0 : 15);
    for (const [width, height] of [[1024, 768], [1280, 800], [1366, 650], [1920, 1080], [360, 640]]) {
      await openRecord(tab, width, height);
      const { words, rows, tooWide } = await tab.run(look);
      await t.test(`at ${width} by ${height}`, () => {
        assert.equal(rows[0], "23* Dark 523,956");
        assert.ok(words.includes("Carbon"));
        assert.deepEqual(tooWide, []);
      });
      await tab.press("Enter"); // Close has the focus.
    }
  }));
}
