#!/usr/bin/env node
// Plays the page a beat at a time, and checks single notes as they reach the speakers. The echo is
// left out, since it would hide a note that's cut short.
import { check, expect } from "./helpers/check.mjs";
import { beat, between, isStruck, level, pitchOf, range } from "./helpers/ear.mjs";
import { SimulatedTab } from "./helpers/simulated_tab.mjs";

const voices = [
  { name: "hum", overtone: 2, ring: 3.4 },
  { name: "glass", overtone: 3, ring: 4 },
  { name: "wood", overtone: 4, ring: 2.2 },
];
const swellsPerSecond = 1.3;

// On each of this verse's first beats, one arm has a fully ripe note and the other a bare bristle.
const ripe = (place, source = place) => ({ place, source, ripeness: 100 });
const ripeVerse = {
  number: 1,
  low: { colonies: [ripe(12), ripe(10), ripe(8, 10)], seed_count: 2, fallow: 0 },
  high: { colonies: [ripe(1), ripe(3), ripe(5), ripe(7, 5)], seed_count: 3, fallow: 0 },
};

// Has a paused, muted page play its next beat and ring out. Gives the time when that beat began.
async function playOneBeat(tab) {
  await tab.press("Listen");
  const began = await tab.recordedTime();
  await tab.press("Pause");
  await tab.wait(4.5);
  await tab.press("Mute");
  return began;
}

async function skipBeats(tab, count) {
  await tab.press("Resume");
  await tab.wait((count - 1) * beat);
  await tab.press("Pause");
  await tab.wait(beat);
}

// The comb comes to the low arm in a harvest's tenth beat, with the second of its three notes.
async function combTheLowArm(tab) {
  await tab.waitForHarvest();
  await tab.press("Pause");
  await tab.wait(beat);
  await skipBeats(tab, 8);
  const times = [];
  for (const _ of range(0, 5)) {
    const began = await playOneBeat(tab);
    times.push(...range(0, 3).map(turn => began + (0.3 + turn / 3) * beat));
  }
  return range(0, 13).map(place => ({ place, time: times[13 - place] }));
}

async function playRipeNotes(tab) {
  await tab.press("Hear No. 1 again");
  await tab.press("Mute");
  await tab.press("Pause");
  await tab.wait(beat);

  // That leaves seven beats of the harvest, and then the rest that a sway begins with.
  await skipBeats(tab, 8);
  const notes = [];
  for (const [i, voice] of voices.entries()) {
    await tab.run(name => {
      const menu = document.querySelector(`select:has([value=${name}])`);
      menu.value = name;
      menu.dispatchEvent(new Event("change", { bubbles: true }));
    }, voice.name);
    for (const side of ["low", "high"]) {
      const pitch = pitchOf(side, ripeVerse[side].colonies[i].place);
      notes.push({ ...voice, side, pitch, time: (await playOneBeat(tab)) + beat / 2 });
    }
  }
  return notes;
}

async function checkRipeNote(samples, { name, overtone, ring, side, pitch, time }) {
  const heard = (frequency, age) =>
    level(between(samples, time + age - 0.05, time + age + 0.05), frequency);

  // The note's level, against one that fades evenly by 60 decibels over the ring.
  const unfaded = age => heard(pitch, age) * 1000 ** (age / ring);

  await check(`a ripe ${side} note in ${name} has its overtone, its beating and its whole ring`, () => {
    const color = heard(overtone * pitch, 0.1);
    expect(color > 0.06 * heard(pitch, 0.1), `its overtone is only ${color}`);
    expect(heard(overtone * pitch, ring / 2) > color / 500, "its overtone is cut short");

    for (const cycle of [1, 2]) {
      const [before, crest, after] = [-0.5, 0, 0.5].map(it => unfaded((cycle + it) / swellsPerSecond));
      expect(crest > 1.4 * Math.max(before, after), `it doesn't swell: ${[before, crest, after]}`);
    }

    const ages = range(1, Math.round(10 * ring) + 1).map(tenths => tenths / 10);
    const start = unfaded(0.1);
    const strays = ages.find(age => !(start / 2.5 < unfaded(age) && unfaded(age) < 2.5 * start));
    expect(strays === undefined, `it leaves its fade after ${strays} seconds`);
  });
}

await check("the page can be played a beat at a time", async browser => {
  const tab = await SimulatedTab.open(browser);
  await tab.startWith("garden", JSON.stringify({ harvests: [ripeVerse] }));
  await tab.visitUnpainted();
  await tab.run(() => simulation.omitEcho());
  const combed = await combTheLowArm(tab);
  const ripeNotes = await playRipeNotes(tab);
  const { left, right } = await tab.recording();
  const both = left.map((it, i) => it + right[i]);

  await check("the comb is heard on all 13 of the low arm's bristles", () => {
    for (const { place, time } of combed) {
      expect(isStruck(both, "low", place, time), `${place} is missed`);
    }
  });

  for (const note of ripeNotes) await checkRipeNote(both, note);
});
