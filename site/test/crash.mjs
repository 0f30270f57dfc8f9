#!/usr/bin/env node
// Kills Chromium, and uses the seed tin as soon as the page opens again. The checks mostly wait,
// so they run side by side.
import { setTimeout as sleep } from "node:timers/promises";
import { check, chooser, expectSame } from "./helpers/check.mjs";

const sprouts = {
  "Early Air": "agb-cgkd",
  "Hardy Reel": "agc-cgkd",
  "Pale Lullaby": "agh-cgkd",
  "Dwarf Lullaby": "agb-cgkdhj",
};
const linkTo = name => `/#tune=${sprouts[name]}-${name.replace(" ", "-")}`;

// The page hears from IndexedDB this late, so that a press comes before it on any machine.
function slowDisk(delay) {
  const { open } = IDBFactory.prototype;
  IDBFactory.prototype.open = function (...args) {
    const request = open.apply(this, args);
    const holdBack = event => {
      event.stopImmediatePropagation();
      setTimeout(() => request.dispatchEvent(new Event("success")), delay);
    };
    request.addEventListener("success", holdBack, { once: true });
    return request;
  };
}

// The crab starts paused in this, which leaves the processor to the other checks.
async function stillTab(browser) {
  const tab = await browser.newTab();
  await tab.setMedia({ "prefers-reduced-motion": "reduce" });
  return tab;
}

async function keep(tab, name) {
  await tab.visit(linkTo(name));
  await tab.until(name => document.querySelector(".offer .name")?.textContent === name, name);
  await tab.click(".offer .keep");
  await tab.until(label => document.querySelector(".offer .keep").ariaLabel === label, `Kept the offered ${name}`);
}

// The row isn't clicked by the mouse, since it moves when a tune comes back above it.
async function throwOut(tab, name) {
  await tab.press(`Throw out ${name}`);
  await tab.click("dialog .danger");
  await tab.until(button => document.querySelector(button) === null, `[aria-label="Throw out ${name}"]`);
}

async function crashAfterAThirdTune(browser) {
  const tab = await stillTab(browser);
  await keep(tab, "Early Air");
  await keep(tab, "Hardy Reel");
  await browser.quit();
  await keep(await stillTab(browser), "Pale Lullaby");
  await sleep(2000);
  await browser.kill();
}

async function expectNowAndAfterARestart(browser, tab, names) {
  await sleep(3000);
  expectSame(await tab.tinNames(), names);
  await browser.quit();
  const later = await stillTab(browser);
  await later.visit("/");
  await sleep(1000);
  expectSame(await later.tinNames(), names);
}

for (const rate of [1, 6]) {
  check(`after a crash, a quick Keep loses no tune, with the processor slowed by ${rate}`, async browser => {
    await crashAfterAThirdTune(browser);
    const tab = await stillTab(browser);
    await tab.send("Emulation.setCPUThrottlingRate", { rate });
    await tab.prepare(slowDisk, 500);
    await keep(tab, "Dwarf Lullaby");
    await expectNowAndAfterARestart(browser, tab, ["Dwarf Lullaby", "Pale Lullaby", "Hardy Reel", "Early Air"]);
  });
}

check("after a crash, a quick Throw out takes just its own tune", async browser => {
  await crashAfterAThirdTune(browser);
  const tab = await stillTab(browser);
  await tab.prepare(slowDisk, 1000);
  await tab.visit("/");
  await throwOut(tab, "Early Air");
  await expectNowAndAfterARestart(browser, tab, ["Pale Lullaby", "Hardy Reel"]);
});

// Each visit starts before the disk has answered, and ends in a crash. If it ends with a Keep, that
// comes the moment that the button says Kept.
for (const seed of [1, 6]) {
  check(`through crash after crash, the tin has what was kept and not thrown out (seed ${seed})`, async browser => {
    const oneOf = chooser(seed);
    await crashAfterAThirdTune(browser);
    let kept = ["Pale Lullaby", "Hardy Reel", "Early Air"];
    let thrown;
    for (let visit = 0; visit < 6; visit++) {
      const tab = await stillTab(browser);
      await tab.prepare(slowDisk, oneOf([300, 600]));
      const wanted = oneOf([thrown, oneOf(Object.keys(sprouts))].filter(Boolean));
      await tab.visit(linkTo(wanted));
      thrown = oneOf([undefined, oneOf(kept)]);
      if (thrown) {
        await throwOut(tab, thrown);
        await sleep(2500);
        kept = kept.filter(it => it !== thrown);
      } else {
        await keep(tab, wanted);
        if (!kept.includes(wanted)) kept.unshift(wanted);
      }
      await browser.kill();
    }

    const tab = await stillTab(browser);
    await tab.visit("/");
    await sleep(2000);
    expectSame(await tab.tinNames(), kept);
  });
}
