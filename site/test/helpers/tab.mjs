// A tab of Chromium, on a real clock. The functions that it's handed run in the page.
import { setTimeout as sleep } from "node:timers/promises";
import { origin } from "./site.mjs";

// The page's `:unsent` area is in localStorage, under this prefix.
export const tinKey = "stet-account/:unsent/tin";

export class Tab {
  // This sends one command of the DevTools protocol.
  constructor(send) {
    this.send = send;
  }

  // Runs a function in the page, and gives its answer.
  async run(action, ...args) {
    const { result, exceptionDetails } = await this.send("Runtime.evaluate", {
      expression: `(${action})(...${JSON.stringify(args)})`,
      awaitPromise: true,
      returnByValue: true,
    });
    if (exceptionDetails) throw new Error(result.description);
    return result.value;
  }

  // Has a function run before each page that's loaded from now on.
  prepare(action, ...args) {
    const source = `(${action})(...${JSON.stringify(args)})`;
    return this.send("Page.addScriptToEvaluateOnNewDocument", { source });
  }

  async until(condition, ...args) {
    for (const end = Date.now() + 60_000; Date.now() < end; await sleep(10)) {
      if (await this.run(condition, ...args)) return;
    }
    throw new Error(`this never came true: ${condition} ${args}`);
  }

  untilDrawn(selector) {
    return this.until(selector => document.querySelector(selector) !== null, selector);
  }

  async visit(address) {
    await this.send("Page.navigate", { url: origin + address });
    await this.untilDrawn("main");
  }

  // Clicks an element with the mouse as soon as it's drawn.
  async click(selector) {
    await this.untilDrawn(selector);
    const box = await this.boxOf(selector);
    const point = { x: box.x + box.width / 2, y: box.y + box.height / 2 };
    for (const type of ["mousePressed", "mouseReleased"]) {
      await this.send("Input.dispatchMouseEvent", { type, ...point, button: "left", clickCount: 1 });
    }
  }

  // Presses the button with this label as soon as it's drawn, even if it's moving or out of view.
  // Unlike a click, this doesn't let a page start its sound or use the clipboard.
  press(label) {
    return this.until(label => {
      const button = [...document.querySelectorAll("button")].find(it => (it.ariaLabel ?? it.textContent) === label);
      button?.click();
      return button !== undefined;
    }, label);
  }

  slide(label, setting) {
    return this.run((label, setting) => {
      const slider = document.querySelector(`input[aria-label=${label}]`);
      slider.value = setting;
      slider.dispatchEvent(new Event("input", { bubbles: true }));
    }, label, setting);
  }

  resize(width, height) {
    return this.send("Emulation.setDeviceMetricsOverride", { width, height, deviceScaleFactor: 1, mobile: width < 500 });
  }

  // Sets the device's media features, as in { "forced-colors": "active" }.
  setMedia(media) {
    const features = Object.entries(media).map(([name, value]) => ({ name, value }));
    return this.send("Emulation.setEmulatedMedia", { features });
  }

  texts(selector) {
    return this.run(selector => [...document.querySelectorAll(selector)].map(it => it.textContent), selector);
  }

  boxOf(selector) {
    return this.run(selector => document.querySelector(selector).getBoundingClientRect().toJSON(), selector);
  }

  stored(key) {
    return this.run(key => localStorage.getItem(key), key);
  }

  store(key, text) {
    return this.run((key, text) => localStorage.setItem(key, text), key, text);
  }

  // Has this saved before a page loads, unless something is already saved there.
  startWith(key, text) {
    return this.prepare((key, text) => (localStorage[key] ??= text), key, text);
  }

  tinNames() {
    return this.texts(".tin .name");
  }
}
