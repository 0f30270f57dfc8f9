#!/usr/bin/env node
// Flicks the page, and stops it with a finger on a slider. In a page test, the page doesn't glide.
import { setTimeout as sleep } from "node:timers/promises";
import { check, expectSame } from "./helpers/check.mjs";

await check("a finger that stops the page from gliding moves no slider", async browser => {
  const tab = await browser.newTab();
  await tab.resize(390, 800);
  await tab.send("Emulation.setTouchEmulationEnabled", { enabled: true });
  const touch = (type, ...touchPoints) => tab.send("Input.dispatchTouchEvent", { type, touchPoints });
  await tab.prepare(() => {
    localStorage.setItem("volume", "10");
    let isGliding = false;
    addEventListener("scroll", () => (isGliding = true));
    addEventListener("scrollend", () => (isGliding = false));
    const note = event => (window.isStoppedOnSlider = isGliding && event.target.type === "range");
    addEventListener("pointerdown", note);
  });

  // The slider is moving, so the finger may miss it, or come too late.
  for (let attempt = 0; attempt < 20; attempt++) {
    await tab.visit(`/?${attempt}`);
    await sleep(500);
    const began = Date.now() / 1000;
    for (let step = 0; step <= 7; step++) {
      const type = step === 0 ? "touchStart" : step < 7 ? "touchMove" : "touchEnd";
      const touchPoints = step < 7 ? [{ x: 200, y: 400 - 10 * step }] : [];
      tab.send("Input.dispatchTouchEvent", { type, touchPoints, timestamp: began + 0.016 * step });
      await sleep(16);
    }
    await sleep(80);
    const box = await tab.boxOf(".volume input");
    await touch("touchStart", { x: box.x + 0.9 * box.width, y: box.y + 5 });
    await touch("touchEnd");
    await sleep(300);
    if (await tab.run(() => isStoppedOnSlider)) {
      return expectSame(await tab.texts(".controls p"), ["Volume 10", "Current Feeds both arms alike"]);
    }
  }
  throw new Error("no finger landed on a slider while the page was gliding");
});
