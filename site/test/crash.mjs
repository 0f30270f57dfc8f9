#!/usr/bin/env node
// Kills Chromium, and uses the seed tin as soon as the page opens again. The checks mostly wait,
// so they run side by side.
import { check, expectSame, sleep } from "./chromium.mjs";

const sprouts = {
  "Early Air": "agb-cgkd",
  "Hardy Reel": "agc-cgkd",
  "Pale Lullaby": "agh-cgkd",
  "Dwarf Lullaby": "agb-cgkdhj",
};
const linkTo = name => `/#tune=${sprouts[name]}-${name.replace(" ", "-")}`;
const tin = tab => tab.texts(".tin .name");

// The page hears from IndexedDB this late, so that a press comes before it on any machine.
function slowDisk(delay) {
  const { open } = IDBFactory.prototype;
  IDBFactory.prototype.open = function (...args) {
    const request = open.apply(this, args);
    const holdBack = event => {
      event.stopImmediatePropagation();
      setTimeout(() => request.dispatchEvent(new Event("success")), delay);
    };
    request.addEventListener("success", holdBack, { once: true });
    return request;
  };
}

async function keep(tab, name) {
  await tab.visit(linkTo(name));
  await tab.click(`Keep the offered ${name}`);
  await tab.until(label => document.querySelector(".offer .keep").ariaLabel === label, `Kept the offered ${name}`);
}

async function throwOut(tab, name) {
  await tab.click(`Throw out ${name}`);
  await tab.click("Throw it out");
}

async function crashAfterAThirdTune(browser) {
  const tab = await browser.newTab();
  await keep(tab, "Early Air");
  await keep(tab, "Hardy Reel");
  await browser.quit();
  await keep(await browser.newTab(), "Pale Lullaby");
  await sleep(2000);
  await browser.kill();
}

async function expectNowAndAfterARestart(browser, tab, names) {
  await sleep(3000);
  expectSame(await tin(tab), names);
  await browser.quit();
  const later = await browser.newTab();
  await later.visit("/");
  await sleep(1000);
  expectSame(await tin(later), names);
}

for (const rate of [1, 6]) {
  check(`after a crash, a quick Keep loses no tune, with the processor slowed by ${rate}`, async browser => {
    await crashAfterAThirdTune(browser);
    const tab = await browser.newTab();
    await tab.send("Emulation.setCPUThrottlingRate", { rate });
    await tab.prepare(slowDisk, 500);
    await keep(tab, "Dwarf Lullaby");
    await expectNowAndAfterARestart(browser, tab, ["Dwarf Lullaby", "Pale Lullaby", "Hardy Reel", "Early Air"]);
  });
}

check("after a crash, a quick Throw out takes just its own tune", async browser => {
  await crashAfterAThirdTune(browser);
  const tab = await browser.newTab();
  await tab.prepare(slowDisk, 1000);
  await tab.visit("/");
  await throwOut(tab, "Early Air");
  await expectNowAndAfterARestart(browser, tab, ["Pale Lullaby", "Hardy Reel"]);
});
