#!/usr/bin/env node
// Hides the page behind another tab, and stops its timers. site/slow/hidden.sh waits for Chromium to
// slow them itself, and times the beats.
import { check } from "./helpers/check.mjs";

await check("a hidden page that's turned up from 0 plays on, though none of its timers runs", async browser => {
  const tab = await browser.newTab();
  await tab.prepare(() => {
    localStorage.setItem("volume", "0");
    const { setTimeout } = window;
    window.setTimeout = (...args) => (document.hidden ? 0 : setTimeout(...args));
    window.tones = 0;
    window.StereoPannerNode = class extends StereoPannerNode {
      number = ++tones;
    };
  });
  await tab.visit("/");
  await tab.click("#listen");
  await tab.until(() => tones > 0);
  const other = await browser.newTab();
  await other.visit("/");
  await tab.until(() => document.hidden);
  const before = await tab.run(() => tones);
  await other.click(".volume input");
  await tab.until(before => tones >= before + 26, before);
});
