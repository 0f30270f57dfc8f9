#!/usr/bin/env node
// Moves the volume slider, and checks how much of the garden's sound reaches the speakers.
import { check, expect } from "./helpers/check.mjs";
import { beat, between, peak, range } from "./helpers/ear.mjs";
import { SimulatedTab } from "./helpers/simulated_tab.mjs";

const strength = samples => Math.sqrt(samples.reduce((sum, it) => sum + it * it, 0));

// A frame has the same storage as the page, which hears of its writes as it does of another tab's.
async function saveVolumeInAnotherTab(tab, setting) {
  await tab.run(async setting => {
    const heard = new Promise(resolve => addEventListener("storage", resolve, { once: true }));
    const frame = document.body.appendChild(document.createElement("iframe"));
    frame.contentWindow.localStorage.setItem("volume", setting);
    await heard;
  }, setting);
  await tab.wait(0);
}

// Each is a span of the recording, and the share of the sound that should get through in it.
const spans = [];

async function expectShare(tab, title, share, seconds) {
  await tab.wait(0.5);
  const from = await tab.recordedTime();
  await tab.wait(seconds);
  spans.push({ title, share, from, to: await tab.recordedTime() });
}

async function slideDuringAVerse(tab) {
  await tab.press("Listen");
  await expectShare(tab, "on a first visit, Listen gives the whole sound", 1, 16);
  const slid = await tab.recordedTime();
  await tab.slide("Volume", 0);
  await expectShare(tab, "half a second after a slide to 0, ripe notes are silent", 0, 2);
  await tab.slide("Volume", 50);
  await expectShare(tab, "at 50, the music is back at a quarter", 0.25, 2);
  await tab.waitForHarvest();
  await expectShare(tab, "the comb is at a quarter too", 0.25, 22 * beat);
  return slid;
}

// Each lasts just a sway, so the next one starts from the same point.
async function playEncores(tab, settings) {
  await tab.press("Keep No. 1");
  await tab.press("Pause");
  await tab.wait(6);
  const starts = [];
  for (const setting of settings) {
    await tab.slide("Volume", setting);
    await tab.wait(0.5);
    starts.push(await tab.recordedTime());
    await tab.press("Hear Early Murmur");
    await tab.wait(31.5 * beat);
    await tab.press("Pause");
    await tab.wait(6);
    if ((await tab.texts(".requested")).length > 0) await tab.press("Stop Early Murmur");
  }
  return starts;
}

async function slideWhileMuted(tab) {
  await tab.press("Mute");
  await tab.slide("Volume", 30);
  await tab.press("Hear No. 1 again");
  await expectShare(tab, "a ▷ plays at 0.09 after a slide to 30 with the sound off", 0.09, 2);
  await tab.press("Mute");
  await tab.slide("Volume", 100);
  await expectShare(tab, "Mute stays silent after a slide to 100", 0, 1);
  await tab.press("Listen");
  await expectShare(tab, "Listen then gives the whole sound", 1, 1);
  await tab.run(() => simulation.setHidden(true));
  await saveVolumeInAnotherTab(tab, 60);
  await expectShare(tab, "a hidden page plays at 0.36 once another tab has slid to 60", 0.36, 1);
}

await check("the page can be played at each volume", async browser => {
  const tab = await SimulatedTab.open(browser);
  await tab.visitUnpainted();
  await tab.run(() => simulation.tapLimiter(100));
  const slid = await slideDuringAVerse(tab);
  const [loud, half, faint] = await playEncores(tab, [100, 50, 10]);
  await slideWhileMuted(tab);

  const { left, right, tapped } = await tab.recording();
  const mono = left.map((it, i) => (it + right[i]) / 2);

  for (const { title, share, from, to } of spans) {
    await check(title, () => {
      const whole = between(tapped, from, to);
      const astray = peak(between(mono, from, to).map((it, i) => it - share * whole[i]));
      expect(peak(whole) > 0.02, "there's nothing to hear");
      expect(astray < 0.0001 * peak(whole), `it's ${astray} away from that`);
    });
  }

  await check("ringing notes fade to 0 without a click", () => {
    const shares = range(0, 100).map(step => {
      const [from, to] = [step, step + 1].map(it => slid + (it - 1) * 0.002);
      return strength(between(mono, from, to)) / strength(between(tapped, from, to));
    });
    const steepest = Math.max(...shares.slice(1).map((it, i) => Math.abs(it - shares[i])));
    expect(shares[0] > 0.99 && shares.at(-1) < 0.05, `it goes from ${shares[0]} to ${shares.at(-1)}`);
    expect(steepest < 0.1, `it drops by ${steepest} in two milliseconds`);
  });

  await check("the slider never makes the sound louder", () => {
    expect(mono.every((it, i) => Math.abs(it) <= Math.abs(tapped[i]) + 1e-6), "it does");
  });

  await check("on each side, an encore at 50 is a quarter of one at 100, and at 10 a hundredth", () => {
    for (const samples of [left, right]) {
      const whole = between(samples, loud, loud + 14);
      expect(peak(whole) > 0.1, "there's nothing to hear");
      for (const [start, share] of [[half, 0.25], [faint, 0.01]]) {
        const soft = between(samples, start, start + 15);
        const astray = strength(whole.map((it, i) => soft[i] / share - it)) / strength(whole);
        expect(astray < 0.05, `at ${share}, it's ${astray} away from that`);
      }
    }
  });
});
