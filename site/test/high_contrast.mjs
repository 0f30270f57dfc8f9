#!/usr/bin/env node
// Takes pictures of the controls in light and dark high contrast, and checks that they're drawn.
import { check, expectSame } from "./helpers/check.mjs";

// For each column of an element's pixels, how many stand out from the theme's background.
async function inkOf(tab, selector, index = 0) {
  const clip = await tab.run((selector, index) => {
    const element = document.querySelectorAll(selector)[index];
    element.scrollIntoView({ block: "nearest" });
    const { x, y, width, height } = element.getBoundingClientRect();
    return { x: x + scrollX, y: y + scrollY, width, height, scale: 1 };
  }, selector, index);
  const { data } = await tab.send("Page.captureScreenshot", { clip });
  return tab.run(async data => {
    const picture = Object.assign(new Image(), { src: `data:image/png;base64,${data}` });
    await picture.decode();
    const pen = new OffscreenCanvas(picture.width, picture.height).getContext("2d");
    pen.drawImage(picture, 0, 0);
    const paper = getComputedStyle(document.documentElement).backgroundColor.match(/\d+/g);
    return Array.from({ length: picture.width }, (_, x) => {
      const column = pen.getImageData(x, 0, 1, picture.height).data;
      const isInk = y => [0, 1, 2].some(it => Math.abs(column[4 * y + it] - paper[it]) > 128);
      return [...Array(picture.height).keys()].filter(isInk).length;
    });
  }, data);
}

async function openInHighContrast(browser, theme, width, address) {
  const tab = await browser.newTab();
  await tab.resize(width, 800);
  await tab.setMedia({ "forced-colors": "active", "prefers-color-scheme": theme, "prefers-reduced-motion": "reduce" });
  await tab.visit(address);
  return tab;
}

await check("in high contrast, each slider has a track, and a handle that's at its setting", async browser => {
  const settings = [["Volume", 0, 0], ["Volume", 40, 0.4], ["Volume", 100, 1], ["Current", -2, 0], ["Current", 2, 1]];
  for (const [theme, width] of [["light", 1366], ["dark", 1366], ["light", 390], ["dark", 390]]) {
    const tab = await openInHighContrast(browser, theme, width, "/");
    for (const [name, setting, fraction] of settings) {
      await tab.slide(name, setting);
      const ink = await inkOf(tab, `input[aria-label=${name}]`);
      const tallest = Math.max(...ink);
      const hasTrack = ink.filter(it => it > 0).length > 0.85 * ink.length;
      const hasHandle = tallest >= 10 && ink.every((it, x) => it < tallest || Math.abs(x - fraction * ink.length) < 16);
      const drawn = { theme, width, name, setting };
      expectSame({ ...drawn, hasTrack, hasHandle }, { ...drawn, hasTrack: true, hasHandle: true });
    }
  }
});

await check("in high contrast, every control can be seen", async browser => {
  const controls = "main :is(button, input, select):not([aria-disabled=true])";
  for (const [theme, width] of [["light", 390], ["dark", 1366]]) {
    const tab = await openInHighContrast(browser, theme, width, "/#tune=agb-cgkd-Wild-Air");
    await tab.click(".offer .keep");
    await tab.until(() => document.querySelector(".offer .keep").ariaDisabled === "true");
    await tab.press("Share Wild Air");
    await tab.untilDrawn(".sharing");
    const names = await tab.run(all => [...document.querySelectorAll(all)].map(it => it.ariaLabel ?? it.textContent), controls);
    const blank = [];
    for (const [index, name] of names.entries()) {
      if ((await inkOf(tab, controls, index)).every(it => it === 0)) blank.push(name);
    }
    expectSame({ theme, blank, isAll: names.length >= 17 }, { theme, blank: [], isAll: true });
  }
});
