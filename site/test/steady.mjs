#!/usr/bin/env node
// Watches the seed tin as verses begin and years turn. It uses rig.js's clock, which is much
// quicker than a page test's.
import { readFile } from "node:fs/promises";
import { check, chooser, expectSame } from "./helpers/check.mjs";

const rigSource = await readFile(new URL("rig.js", import.meta.url), "utf8");

// These run in the page.
function addHelpers() {
  const nextFrame = requestAnimationFrame.bind(window);
  window.drawn = async () => {
    await rig.wait(0);
    for (let i = 0; i < 3; i++) await new Promise(nextFrame);
  };
  window.growing = () => (JSON.parse(localStorage.getItem("garden"))?.harvests.at(-1).number ?? 0) + 1;
  window.topOf = selector => document.querySelector(selector).getBoundingClientRect().top;
  window.growTo = async number => {
    while (growing() < number) await rig.wait(1);
    await drawn();
  };
}

async function openGarden(browser) {
  const tab = await browser.newTab();
  await tab.prepare(addHelpers);
  await tab.send("Page.addScriptToEvaluateOnNewDocument", { source: rigSource });
  await tab.visit("/");
  return tab;
}

// Fills the tin, and leaves the picture unpainted, since that's slow.
async function setUp(tab, tuneCount) {
  await tab.run(count => {
    const tuneOn = (low, high) => ({ name: { habit: 16, kind: 10 }, low: [0, 6, low], high: [2, 6, 10, high] });
    const tunes = [1, 2, 4, 5, 7, 8].flatMap(low => [1, 3, 5, 7].map(high => tuneOn(low, high)));
    localStorage.setItem("stet-account/:unsent/tin", JSON.stringify({ tunes: tunes.slice(0, count) }));
  }, tuneCount);
  await tab.visit(`/?${Date.now()}`);
  await tab.run(() => {
    const plate = document.querySelector(".plate");
    Object.assign(plate.style, { height: getComputedStyle(plate).height, contentVisibility: "hidden" });
  });
}

// Scrolls the tin's first row as near to this height as it will go, and gives where it is then.
function putFirstRowAt(tab, y) {
  return tab.run(async y => {
    scrollBy(0, topOf(".tin li") - y);
    await drawn();
    return topOf(".tin li");
  }, y);
}

for (const width of [390, 1366]) {
  check(`at ${width} by 800, the tin stays in the middle from No. 15 to No. 38`, async browser => {
    const tab = await openGarden(browser);
    await tab.resize(width, 800);
    await setUp(tab, 8);
    await tab.run(() => growTo(15));
    const top = await putFirstRowAt(tab, 400);
    expectSame(Math.abs(top - 400) < 1, true);
    for (let number = 16; number <= 38; number++) {
      const moved = (await tab.run(number => growTo(number).then(() => topOf(".tin li")), number)) - top;
      if (Math.abs(moved) > 2) throw new Error(`it's ${moved} pixels away at No. ${number}`);
    }
  });
}

const windows = [[320, 568], [390, 800], [800, 390], [768, 1024], [1024, 768], [1366, 800], [1920, 1080], [1080, 1920]];

check("in any window, a new verse moves neither a tin that's in reach nor the months above one that isn't", async browser => {
  const oneOf = chooser(1);
  const tab = await openGarden(browser);
  await setUp(tab, 0);
  const gardens = new Map();
  for (const number of [12, 17, 24]) {
    gardens.set(number, await tab.run(number => growTo(number).then(() => localStorage.getItem("garden")), number));
  }

  const tried = { tin: 0, months: 0 };
  for (const [width, height] of windows) {
    await tab.resize(width, height);
    for (const [number, isInReach] of [[12, true], [17, true], [24, true], [17, false]]) {
      const [tunes, isSown] = [oneOf([8, 24, 24]), oneOf([false, true])];
      await tab.run(garden => localStorage.setItem("garden", garden), gardens.get(number));
      await setUp(tab, tunes);
      if (isSown) await tab.run(() => document.querySelector("[aria-label^=Sow]").click());
      const top = await putFirstRowAt(tab, height * oneOf(isInReach ? [0.5, 0.5, 0.3, 0.1, -0.2] : [1.02, 1.3]));
      const watched = top <= height / 2 + 1 ? "tin" : top > height && number % 12 !== 0 ? "months" : null;
      if (!watched) continue;

      tried[watched]++;
      const moved = await tab.run(async selector => {
        const before = topOf(selector);
        await growTo(growing() + 1);
        return topOf(selector) - before;
      }, watched === "tin" ? ".tin li" : "ol > li:nth-child(3)");
      if (Math.abs(moved) > (watched === "tin" ? 2 : 0)) {
        throw new Error(`the ${watched} moved by ${moved}, in ${JSON.stringify({ width, height, number, tunes, isSown, top })}`);
      }
    }
  }
  expectSame(tried.tin >= 16 && tried.months >= 4, true);
});
