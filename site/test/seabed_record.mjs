#!/usr/bin/env node
// Reads the seabed's record as a person would see it, with and without scroll bars that take up room.
import assert from "node:assert/strict";
import { suite, test } from "node:test";
import { withTab } from "./chromium.mjs";

const browsers = { "with scroll bars": [], "without scroll bars": ["--hide-scrollbars"] };

// ## These run in the page

async function pauseAtStart() {
  while (!document.querySelector("[aria-label=Pause]")) await nextFrame();
  document.querySelector("[aria-label=Pause]").click();
}

// A full moon and the lamp leave a very bright night 25, and six clouds a very dark night 26.
async function playTheLongestWords() {
  const slide = (id, value) => Object.assign(document.getElementById(id), { value })
    .dispatchEvent(new Event("input", { bubbles: true }));
  const playUntil = async time => {
    while (document.querySelector(".clock").textContent < time) await nextFrame();
  };

  document.querySelector("[aria-label='Fast forward']").click();
  slide("moon", 50), slide("clouds", 0);
  await playUntil("Day 26, 12:00");
  slide("moon", 0), slide("clouds", 6), document.querySelector(".controls [role=switch]").click();
  await playUntil("Day 27, 22:00");
  document.querySelector("[aria-label=Pause]").click();
}

// Whatever can be read in full just now, and whatever is wider than the box that clips it.
async function look() {
  for (let frame = 0; frame < 3 || document.getAnimations().length > 0; frame++) await nextFrame();
  const record = document.querySelector(".seabed-record");
  const shows = (element, { left, right, top, bottom }) => [left + 1, right - 1].every(x =>
    [top + 1, bottom - 1].every(y => element.contains(document.elementFromPoint(x, y))));
  const isReadable = element => {
    const range = new Range();
    range.selectNodeContents(element);
    return [...range.getClientRects()].every(box => shows(element, box));
  };

  const all = selector => [...record.querySelectorAll(selector)];
  return {
    words: all("h2, header button, p, th span").filter(isReadable).map(each => each.textContent),
    rows: all("tr:has(.sample)")
      .filter(row => shows(row, row.getBoundingClientRect()) && [...row.cells].every(isReadable))
      .map(row => [...row.cells].map(cell => cell.textContent).join(" ")),
    tooWide: [record, ...all("*")]
      .filter(box => getComputedStyle(box).overflowX !== "visible" && box.scrollWidth > box.clientWidth)
      .map(box => box.className),
  };
}

// ## The tests

async function openRecord(tab, width, height) {
  await tab.resize(width, height);
  await tab.run(() => [...document.querySelectorAll("button")]
    .find(button => button.textContent === "Read the seabed").focus());
  await tab.press("Enter");
}

// Presses a key until nothing new has come into sight for a while, and returns each view on the way.
async function scroll(tab, key) {
  const views = [await tab.run(look)];
  while (views.length < 4 || new Set(views.slice(-4).map(view => JSON.stringify(view))).size > 1) {
    await tab.press(key);
    views.push(await tab.run(look));
  }

  return views;
}

async function checkEveryRow(tab, width, height) {
  await openRecord(tab, width, height);
  const views = [await tab.run(look)];
  await tab.press("Tab");
  views.push(...await scroll(tab, "PageUp"), ...await scroll(tab, "PageDown"));
  await tab.press("Tab", { shift: true });
  const { words } = await tab.run(look);
  await tab.press("Enter");
  assert.ok(words.includes("Close"));
  assert.equal(await tab.run(() => document.querySelector(".seabed-record")), null);

  // A row only counts when it's one of at least three.
  const rows = [...new Set(views.flatMap(view => view.rows.length >= 3 ? view.rows : []))]
    .sort((a, b) => parseInt(b) - parseInt(a));
  assert.deepEqual(rows.map(row => parseInt(row)), Array.from({ length: 26 }, (_, age) => 26 - age));
  assert.match(rows.slice(0, 2).join(), /^26 Very dark [\d,]+,25 Very bright [\d,]+$/);
  assert.deepEqual(views.flatMap(view => view.tooWide), []);

  // Those are the title, Close, the text, three headings and the footnote.
  assert.equal(new Set(views.flatMap(view => view.words)).size, 7);
}

// The page changes its layout at 736 pixels wide, and the record is narrower below about 400.
const tallWindows = [[360, 640], [375, 900], [400, 560], [736, 1400], [737, 700], [1280, 800], [2560, 1300]];
const shortWindows = [[360, 217], [455, 217], [546, 260], [683, 325], [1280, 400], [360, 512], [360, 513]];

suite("the seabed's record", { concurrency: true }, () => {
  for (const [name, flags] of Object.entries(browsers)) {
    test(`${name}, the first figure and its heading show in full`, t => withTab(flags, async tab => {
      await tab.run(pauseAtStart);
      assert.equal(await tab.run(() => innerWidth - document.body.clientWidth), flags.length ? 0 : 15);
      for (const [width, height] of [[1024, 768], [1280, 800], [1366, 650], [1920, 1080], [360, 640]]) {
        await openRecord(tab, width, height);
        const { words, rows, tooWide } = await tab.run(look);
        await t.test(`at ${width} by ${height}`, () => {
          assert.equal(rows[0], "23* Dark 523,956");
          assert.ok(words.includes("Carbon"));
          assert.deepEqual(tooWide, []);
        });
        await tab.press("Enter"); // Close has the focus.
      }
    }));

    test(`${name}, every row and word can be read in full`, t => withTab(flags, async tab => {
      await tab.run(pauseAtStart);
      await tab.run(playTheLongestWords);
      for (const [width, height] of [...tallWindows, ...shortWindows]) {
        await t.test(`at ${width} by ${height}`, () => checkEveryRow(tab, width, height));
      }
    }));
  }

  test("zoomed in, keys reach the first rows, the last and the footnote", t => withTab([], async tab => {
    await tab.run(pauseAtStart);
    for (const [width, height] of [[546, 260], [455, 217]]) {
      await openRecord(tab, width, height);
      const views = await scroll(tab, "ArrowDown");
      await tab.press("Enter");
      await t.test(`at ${width} by ${height}`, async () => {
        const together = (...rows) => views.findIndex(view => rows.every(row => view.rows.includes(row)));
        const first = together("23* Dark 523,956", "22* Dark 522,729", "21* Dark 527,516");
        const last = together("3* Dim 473,676", "2* Bright 326,951", "1* Bright 330,842");
        assert.ok(0 <= first && first < last);
        assert.ok(views.at(-1).words.some(words => words.startsWith("* This was before you came")));
        assert.equal(await tab.run(() => document.querySelector(".seabed-record")), null);
      });
    }
  }));
});
