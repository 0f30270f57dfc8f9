// A tab whose page runs in in_page/simulation.mjs, so its time passes only when a script waits, and
// its sound is recorded. Times are in seconds.
import { simulate } from "../in_page/simulation.mjs";
import { beat, sampleRate } from "./ear.mjs";
import { Tab } from "./tab.mjs";

export class SimulatedTab extends Tab {
  static async open(browser) {
    const tab = new SimulatedTab((await browser.newTab()).send);
    await tab.prepare(simulate, sampleRate);
    return tab;
  }

  // Opens the page without painting it, since that's slow.
  async visitUnpainted() {
    await this.visit("/");
    await this.run(() => (document.body.style.display = "none"));
    await this.wait(0);
  }

  async press(label) {
    await super.press(label);
    await this.wait(0);
  }

  async slide(label, setting) {
    await super.slide(label, setting);
    await this.wait(0);
  }

  wait(seconds) {
    return this.run(seconds => simulation.wait(seconds), seconds);
  }

  // Waits a beat at a time until the comb begins, and gives how long that took.
  async waitForHarvest() {
    for (let waited = 0; waited < 52; waited += beat) {
      if ((await this.texts(".progress"))[0].startsWith("Harvest")) return waited;
      await this.wait(beat);
    }
    throw new Error("there was no harvest in 52 seconds");
  }

  // Waits a second at a time, until the harvest before this verse has been saved.
  growTo(number) {
    return this.run(async number => {
      const lastSaved = () => JSON.parse(localStorage.getItem("garden"))?.harvests.at(-1)?.number ?? 0;
      while (lastSaved() + 1 < number) await simulation.wait(1);
    }, number);
  }

  async savedHarvests() {
    return JSON.parse(await this.stored("garden")).harvests;
  }

  // Lets the browser lay the page out, and tell it what's in view.
  draw() {
    return this.run(() => simulation.draw());
  }

  recordedTime() {
    return this.run(() => simulation.recordedTime());
  }

  // The samples that have reached each speaker since the sound was first switched on, and any that
  // `simulation.tapLimiter` took.
  async recording() {
    const channels = await this.run(() => simulation.recording());
    const [left, right, tapped] = channels.map(it => new Float32Array(Uint8Array.from(Buffer.from(it, "base64")).buffer));
    return { left, right, tapped };
  }
}
