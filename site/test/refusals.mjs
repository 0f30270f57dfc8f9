#!/usr/bin/env node
// Uses the seed tin in a browser that refuses it room, IndexedDB or the clipboard.
import { readFile } from "node:fs/promises";
import { check, expect, expectSame } from "./helpers/check.mjs";
import { tinKey } from "./helpers/tab.mjs";

const fourteenHarvests = await readFile(new URL("../src/before_the_tin.json", import.meta.url), "utf8");

const shows = (tab, text) => tab.until(text => document.body.innerText.includes(text), text);

async function openPaused(browser, refuse = () => {}) {
  const tab = await browser.newTab();
  await tab.startWith("garden", fourteenHarvests);
  await tab.prepare(refuse);
  await tab.visit("/");
  await tab.press("Pause");
  return tab;
}

async function keep(tab, number) {
  await tab.press(`Keep No. ${number}`);
  await tab.untilDrawn(`[aria-label="Kept No. ${number}"]`);
}

async function throwOutWoollyDittyAndReload(tab) {
  await tab.press("Throw out Woolly Ditty");
  await tab.click("dialog .danger");
  await tab.until(() => document.querySelectorAll(".tin li").length === 1);
  await tab.visit("/?again");
  expectSame(await tab.tinNames(), ["Woolly Nocturne"]);
}

function fillStorage(charactersLeft) {
  let size = 0;
  for (let step = 2 ** 23; step >= 1; step /= 2) {
    try {
      localStorage.setItem("ballast", "x".repeat(size + step));
      size += step;
    } catch (error) {
      if (error.name !== "QuotaExceededError") throw error;
    }
  }
  localStorage.setItem("ballast", "x".repeat(size - charactersLeft));
}

await check("with room only for a shorter tin, Keep says so and Throw out works", async browser => {
  const tab = await openPaused(browser);
  await keep(tab, 12);
  await keep(tab, 13);
  await tab.run(fillStorage, 20);
  const before = await tab.stored(tinKey);
  await tab.press("Keep No. 14");
  await shows(tab, "The tin couldn't be saved, so that tune wasn't kept.");
  expectSame(await tab.texts("ol .keep"), ["Kept", "Kept", "Keep"]);
  expectSame(await tab.stored(tinKey), before);
  await throwOutWoollyDittyAndReload(tab);
});

await check("if IndexedDB can't be opened, Keep and Throw out still work", async browser => {
  const tab = await openPaused(browser, () => {
    IDBFactory.prototype.open = () => {
      throw new DOMException("It's refused.", "SecurityError");
    };
  });
  await keep(tab, 12);
  await keep(tab, 13);
  expectSame(await tab.texts("ol .keep"), ["Kept", "Kept", "Keep"]);
  expectSame((await tab.texts("[role=alert], .toasts")).join(""), "");
  expectSame(await tab.tinNames(), ["Woolly Nocturne", "Woolly Ditty"]);
  await throwOutWoollyDittyAndReload(tab);
});

await check("if the clipboard is refused, Copy says so and the link stays in its field", async browser => {
  const tab = await openPaused(browser, () => {
    const refuse = () => Promise.reject(new DOMException("It's refused.", "NotAllowedError"));
    Object.assign(Clipboard.prototype, { write: refuse, writeText: refuse });
    document.execCommand = () => false;
  });
  const link = () => tab.run(() => document.querySelector(".sharing input").value);
  await keep(tab, 13);
  await tab.press("Share Woolly Nocturne");
  await tab.untilDrawn(".sharing");
  const before = await link();
  expect(/^http:.*\/#tune=[a-m]+-[a-m]+-Woolly-Nocturne$/.test(before), `the link is ${before}`);
  await tab.press("Copy");
  await shows(tab, "This browser wouldn't copy the link, so select it and copy it by hand.");
  expectSame(await link(), before);
});
