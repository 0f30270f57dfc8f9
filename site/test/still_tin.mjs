#!/usr/bin/env node
// Watches the seed tin as verses begin and years turn. A simulated tab's clock is much quicker than
// a page test's.
import { check, chooser, expect } from "./helpers/check.mjs";
import { SimulatedTab } from "./helpers/simulated_tab.mjs";
import { tinKey } from "./helpers/tab.mjs";

const tuneOn = (low, high) => ({ name: { habit: 16, kind: 10 }, low: [0, 6, low], high: [2, 6, 10, high] });
const fullTin = [1, 2, 4, 5, 7, 8].flatMap(low => [1, 3, 5, 7].map(high => tuneOn(low, high)));

async function openGarden(browser) {
  const tab = await SimulatedTab.open(browser);
  await tab.visit("/");
  return tab;
}

async function drawnTop(tab, selector) {
  await tab.draw();
  return (await tab.boxOf(selector)).top;
}

// Fills the tin, and leaves the picture unpainted, since that's slow.
async function setUp(tab, tuneCount) {
  await tab.store(tinKey, JSON.stringify({ tunes: fullTin.slice(0, tuneCount) }));
  await tab.visit(`/?${Date.now()}`);
  await tab.run(() => {
    const plate = document.querySelector(".plate");
    Object.assign(plate.style, { height: getComputedStyle(plate).height, contentVisibility: "hidden" });
  });
}

// Scrolls the tin's first row as near to this height as it will go, and gives where it is then.
async function putFirstRowAt(tab, y) {
  await tab.run(y => scrollBy(0, document.querySelector(".tin li").getBoundingClientRect().top - y), y);
  return drawnTop(tab, ".tin li");
}

for (const width of [390, 1366]) {
  check(`at ${width} by 800, the tin stays in the middle from No. 15 to No. 38`, async browser => {
    const tab = await openGarden(browser);
    await tab.resize(width, 800);
    await setUp(tab, 8);
    await tab.growTo(15);
    await tab.draw();
    const top = await putFirstRowAt(tab, 400);
    expect(Math.abs(top - 400) < 1, `it starts at ${top}`);
    for (let number = 16; number <= 38; number++) {
      await tab.growTo(number);
      const moved = (await drawnTop(tab, ".tin li")) - top;
      expect(Math.abs(moved) <= 2, `it's ${moved} pixels away at No. ${number}`);
    }
  });
}

const windows = [[320, 568], [390, 800], [800, 390], [768, 1024], [1024, 768], [1366, 800], [1920, 1080], [1080, 1920]];

check("in any window, a new verse moves neither a tin that's in reach nor the months above one that isn't", async browser => {
  const oneOf = chooser(1);
  const tab = await openGarden(browser);
  await setUp(tab, 0);
  const gardens = new Map();
  for (const number of [12, 17, 24]) {
    await tab.growTo(number);
    gardens.set(number, await tab.stored("garden"));
  }

  const tried = { tin: 0, months: 0 };
  for (const [width, height] of windows) {
    await tab.resize(width, height);
    for (const [number, isInReach] of [[12, true], [17, true], [24, true], [17, false]]) {
      const [tunes, isSown] = [oneOf([8, 24, 24]), oneOf([false, true])];
      await tab.store("garden", gardens.get(number));
      await setUp(tab, tunes);
      if (isSown) await tab.press("Sow Midnight Hornpipe");
      const top = await putFirstRowAt(tab, height * oneOf(isInReach ? [0.5, 0.5, 0.3, 0.1, -0.2] : [1.02, 1.3]));
      const watched = top <= height / 2 + 1 ? "tin" : top > height && number % 12 !== 0 ? "months" : null;
      if (!watched) continue;

      tried[watched]++;
      const selector = watched === "tin" ? ".tin li" : "ol > li:nth-child(3)";
      const before = (await tab.boxOf(selector)).top;
      await tab.growTo(number + 1);
      const moved = (await drawnTop(tab, selector)) - before;
      expect(
        Math.abs(moved) <= (watched === "tin" ? 2 : 0),
        `the ${watched} moved by ${moved}, in ${JSON.stringify({ width, height, number, tunes, isSown, top })}`,
      );
    }
  }
  expect(tried.tin >= 16 && tried.months >= 4, `it only tried ${JSON.stringify(tried)}`);
});
