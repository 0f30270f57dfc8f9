#!/usr/bin/env node
// Checks the built site on screens that a page test can't stand in for.
import { setTimeout as sleep } from "node:timers/promises";
import { check, expectSame } from "./helpers/check.mjs";

await check("a finger that stops the page from gliding moves no slider", async browser => {
  const tab = await browser.newTab();
  await tab.resize(390, 800);
  await tab.send("Emulation.setTouchEmulationEnabled", { enabled: true });
  const touch = (type, ...touchPoints) => tab.send("Input.dispatchTouchEvent", { type, touchPoints });
  await tab.prepare(() => {
    localStorage.setItem("volume", "10");
    let isGliding = false;
    addEventListener("scroll", () => (isGliding = true));
    addEventListener("scrollend", () => (isGliding = false));
    const note = event => (window.isStoppedOnSlider = isGliding && event.target.type === "range");
    addEventListener("pointerdown", note);
  });

  // The slider is moving, so the finger may miss it, or come too late.
  for (let attempt = 0; attempt < 20; attempt++) {
    await tab.visit(`/?${attempt}`);
    await sleep(500);
    const began = Date.now() / 1000;
    for (let step = 0; step <= 7; step++) {
      const type = step === 0 ? "touchStart" : step < 7 ? "touchMove" : "touchEnd";
      const touchPoints = step < 7 ? [{ x: 200, y: 400 - 10 * step }] : [];
      tab.send("Input.dispatchTouchEvent", { type, touchPoints, timestamp: began + 0.016 * step });
      await sleep(16);
    }
    await sleep(80);
    const box = await tab.boxOf(".volume input");
    await touch("touchStart", { x: box.x + 0.9 * box.width, y: box.y + 5 });
    await touch("touchEnd");
    await sleep(300);
    if (await tab.run(() => isStoppedOnSlider)) {
      return expectSame(await tab.texts(".controls p"), ["Volume 10", "Current Feeds both arms alike"]);
    }
  }
  throw new Error("no finger landed on a slider while the page was gliding");
});

// site/slow/hidden.sh waits for Chromium to slow the timers itself, and times the beats.
await check("a hidden page that's turned up from 0 plays on, though none of its timers runs", async browser => {
  const tab = await browser.newTab();
  await tab.prepare(() => {
    localStorage.setItem("volume", "0");
    const { setTimeout } = window;
    window.setTimeout = (...args) => (document.hidden ? 0 : setTimeout(...args));
    window.tones = 0;
    window.StereoPannerNode = class extends StereoPannerNode {
      number = ++tones;
    };
  });
  await tab.visit("/");
  await tab.click("#listen");
  await tab.until(() => tones > 0);
  const other = await browser.newTab();
  await other.visit("/");
  await tab.until(() => document.hidden);
  const before = await tab.run(() => tones);
  await other.click(".volume input");
  await tab.until(before => tones >= before + 26, before);
});

// For each column of an element's pixels, how many stand out from the theme's background.
async function inkOf(tab, selector, index = 0) {
  const clip = await tab.run((selector, index) => {
    const element = document.querySelectorAll(selector)[index];
    element.scrollIntoView({ block: "nearest" });
    const { x, y, width, height } = element.getBoundingClientRect();
    return { x: x + scrollX, y: y + scrollY, width, height, scale: 1 };
  }, selector, index);
  const { data } = await tab.send("Page.captureScreenshot", { clip });
  return tab.run(async data => {
    const picture = Object.assign(new Image(), { src: `data:image/png;base64,${data}` });
    await picture.decode();
    const pen = new OffscreenCanvas(picture.width, picture.height).getContext("2d");
    pen.drawImage(picture, 0, 0);
    const paper = getComputedStyle(document.documentElement).backgroundColor.match(/\d+/g);
    return Array.from({ length: picture.width }, (_, x) => {
      const column = pen.getImageData(x, 0, 1, picture.height).data;
      const isInk = y => [0, 1, 2].some(it => Math.abs(column[4 * y + it] - paper[it]) > 128);
      return [...Array(picture.height).keys()].filter(isInk).length;
    });
  }, data);
}

async function openInHighContrast(browser, theme, width, address) {
  const tab = await browser.newTab();
  await tab.resize(width, 800);
  await tab.setMedia({ "forced-colors": "active", "prefers-color-scheme": theme, "prefers-reduced-motion": "reduce" });
  await tab.visit(address);
  return tab;
}

await check("in high contrast, each slider has a track, and a handle that's at its setting", async browser => {
  const settings = [["Volume", 0, 0], ["Volume", 40, 0.4], ["Volume", 100, 1], ["Current", -2, 0], ["Current", 2, 1]];
  for (const [theme, width] of [["light", 1366], ["dark", 1366], ["light", 390], ["dark", 390]]) {
    const tab = await openInHighContrast(browser, theme, width, "/");
    for (const [name, setting, fraction] of settings) {
      await tab.slide(name, setting);
      const ink = await inkOf(tab, `input[aria-label=${name}]`);
      const tallest = Math.max(...ink);
      const hasTrack = ink.filter(it => it > 0).length > 0.85 * ink.length;
      const hasHandle = tallest >= 10 && ink.every((it, x) => it < tallest || Math.abs(x - fraction * ink.length) < 16);
      const drawn = { theme, width, name, setting };
      expectSame({ ...drawn, hasTrack, hasHandle }, { ...drawn, hasTrack: true, hasHandle: true });
    }
  }
});

await check("in high contrast, every control can be seen", async browser => {
  const controls = "main :is(button, input, select):not([aria-disabled=true])";
  for (const [theme, width] of [["light", 390], ["dark", 1366]]) {
    const tab = await openInHighContrast(browser, theme, width, "/#tune=agb-cgkd-Wild-Air");
    await tab.click(".offer .keep");
    await tab.until(() => document.querySelector(".offer .keep").ariaDisabled === "true");
    await tab.press("Share Wild Air");
    await tab.untilDrawn(".sharing");
    const names = await tab.run(all => [...document.querySelectorAll(all)].map(it => it.ariaLabel ?? it.textContent), controls);
    const blank = [];
    for (const [index, name] of names.entries()) {
      if ((await inkOf(tab, controls, index)).every(it => it === 0)) blank.push(name);
    }
    expectSame({ theme, blank, isAll: names.length >= 17 }, { theme, blank: [], isAll: true });
  }
});
