#!/usr/bin/env node
// Uses the seed tin in a browser that refuses it room, IndexedDB or the clipboard.
import { readFile } from "node:fs/promises";
import { check, expectSame } from "./chromium.mjs";

const fourteenHarvests = await readFile(new URL("../src/before_the_tin.json", import.meta.url), "utf8");

const tin = tab => tab.texts(".tin .name");
const savedTin = tab => tab.run(() => localStorage.getItem("stet-account/:unsent/tin"));
const shows = (tab, text) => tab.until(text => document.body.innerText.includes(text), text);

async function press(tab, label) {
  const button = `[aria-label="${label}"]`;
  await tab.until(button => document.querySelector(button) !== null, button);
  await tab.run(button => document.querySelector(button).click(), button);
}

async function openPaused(browser, refuse = () => {}) {
  const tab = await browser.newTab();
  await tab.prepare(garden => (localStorage.garden ??= garden), fourteenHarvests);
  await tab.prepare(refuse);
  await tab.visit("/");
  await tab.click(".controls > button:last-child");
  return tab;
}

async function keep(tab, number) {
  await press(tab, `Keep No. ${number}`);
  await tab.until(label => document.querySelector(`[aria-label="${label}"]`) !== null, `Kept No. ${number}`);
}

async function throwOutWoollyDittyAndReload(tab) {
  await press(tab, "Throw out Woolly Ditty");
  await tab.click("dialog .danger");
  await tab.until(() => document.querySelectorAll(".tin li").length === 1);
  await tab.visit("/?again");
  expectSame(await tin(tab), ["Woolly Nocturne"]);
}

function fillStorage(charactersLeft) {
  let size = 0;
  for (let step = 2 ** 23; step >= 1; step /= 2) {
    try {
      localStorage.setItem("ballast", "x".repeat(size + step));
      size += step;
    } catch (error) {
      if (error.name !== "QuotaExceededError") throw error;
    }
  }
  localStorage.setItem("ballast", "x".repeat(size - charactersLeft));
}

await check("with room only for a shorter tin, Keep says so and Throw out works", async browser => {
  const tab = await openPaused(browser);
  await keep(tab, 12);
  await keep(tab, 13);
  await tab.run(fillStorage, 20);
  const before = await savedTin(tab);
  await press(tab, "Keep No. 14");
  await shows(tab, "The tin couldn't be saved, so that tune wasn't kept.");
  expectSame(await tab.texts("ol .keep"), ["Kept", "Kept", "Keep"]);
  expectSame(await savedTin(tab), before);
  await throwOutWoollyDittyAndReload(tab);
});

await check("if IndexedDB can't be opened, Keep and Throw out still work", async browser => {
  const tab = await openPaused(browser, () => {
    IDBFactory.prototype.open = () => {
      throw new DOMException("It's refused.", "SecurityError");
    };
  });
  await keep(tab, 12);
  await keep(tab, 13);
  expectSame(await tab.texts("ol .keep"), ["Kept", "Kept", "Keep"]);
  expectSame((await tab.texts("[role=alert], .toasts")).join(""), "");
  expectSame(await tin(tab), ["Woolly Nocturne", "Woolly Ditty"]);
  await throwOutWoollyDittyAndReload(tab);
});

await check("if the clipboard is refused, Copy says so and the link stays in its field", async browser => {
  const tab = await openPaused(browser, () => {
    const refuse = () => Promise.reject(new DOMException("It's refused.", "NotAllowedError"));
    Object.assign(Clipboard.prototype, { write: refuse, writeText: refuse });
    document.execCommand = () => false;
  });
  const link = () => tab.run(() => document.querySelector(".sharing input").value);
  await keep(tab, 13);
  await press(tab, "Share Woolly Nocturne");
  await tab.until(() => document.querySelector(".sharing") !== null);
  const before = await link();
  expectSame(/^http:.*\/#tune=[a-m]+-[a-m]+-Woolly-Nocturne$/.test(before), true);
  await tab.run(() => document.querySelector(".sharing button").click());
  await shows(tab, "This browser wouldn't copy the link, so select it and copy it by hand.");
  expectSame(await link(), before);
});
