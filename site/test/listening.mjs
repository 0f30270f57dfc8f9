#!/usr/bin/env node
// Listens to the page through a verse, a phone call, an hour and a sleep, and checks the samples that
// reach the speakers. Times are in seconds.
import { check, expect } from "./helpers/check.mjs";
import { beat, between, isStruck, level, peak, pitchOf, range } from "./helpers/ear.mjs";
import { SimulatedTab } from "./helpers/simulated_tab.mjs";

const silence = 0.0001;

const picture = tab => tab.run(() => document.querySelector(".crab-body").getAttribute("transform"));
const saved = async tab => (await tab.savedHarvests()).at(-1).number;

// The seeds in the picture, each with its pitch and the time when it first meets the water.
async function seedsDrawn(tab) {
  const seeds = await tab.run(() =>
    [...document.querySelectorAll(".tuft:has(.cluster)")].map(tuft => ({
      side: tuft.classList.contains("low") ? "low" : "high",
      place: Number(tuft.dataset.place),
    })),
  );
  return seeds.map(({ side, place }) => {
    const turn = side === "low" ? 12 - place : place;
    return { side, pitch: pitchOf(side, place), time: (turn + 1.5) * beat };
  });
}

async function listenToAVerse(tab) {
  const seeds = await seedsDrawn(tab);
  await tab.press("Listen");
  const harvest = await tab.waitForHarvest();
  await tab.wait(22 * beat);
  const muted = harvest + 22 * beat + 1;
  await tab.wait(1);
  await tab.press("Mute");
  await tab.wait(1);
  await tab.press("Listen");
  await tab.wait(1);
  const interrupted = muted + 2;
  await tab.run(() => simulation.interrupt(20));
  await tab.wait(3);

  const { left, right } = await tab.recording();
  const both = left.map((it, i) => it + right[i]);

  await check("both speakers sound all through a verse and its harvest, and neither clips", () => {
    for (const samples of [left, right]) {
      expect(0.2 < peak(samples) && peak(samples) < 1, `the peak is ${peak(samples)}`);
      for (const time of range(0, Math.floor(muted) - 2)) {
        expect(peak(between(samples, time, time + 2)) > 0.01, `it's silent at ${time}`);
      }
    }
  });

  // The low arm's ticks are too near the pitch of ringing notes to be picked out.
  await check("the high arm is played to the claw and back, in the middle of each beat", () => {
    for (const place of range(0, 13)) {
      expect(isStruck(both, "high", place, (1.5 + place) * beat), `${place} is missed going out`);
      expect(isStruck(both, "high", place, (29.5 - place) * beat), `${place} is missed coming back`);
    }
  });

  await check("each seed is heard at its own pitch, on the side where it's drawn", () => {
    expect(seeds.length === 5, `there are ${seeds.length} seeds`);
    for (const { side, pitch, time } of seeds) {
      expect(level(between(both, time, time + 0.2), pitch) > 0.12, `${pitch} Hz doesn't ring`);

      // A side is told by a note's start, before the echo comes back from all around.
      const start = samples => level(between(samples, time, time + 0.06), pitch);
      const [near, far] = (side === "low" ? [left, right] : [right, left]).map(start);
      expect(near > 1.1 * far, `${pitch} Hz is ${near} on its side, and ${far} opposite`);
    }
  });

  await check("the comb runs down the high arm at three notes to a beat", () => {
    for (const turn of range(0, 13)) {
      expect(isStruck(both, "high", 12 - turn, harvest + (5.3 + turn / 3) * beat), `${12 - turn} is missed`);
    }
  });

  await check("Mute silences even the echo, and Listen brings the sound back", () => {
    expect(peak(between(both, muted + 0.4, muted + 1)) < silence, "it isn't silenced");
    expect(peak(between(both, muted + 1, muted + 2)) > 0.01, "it stays silent");
  });

  await check("the sound comes back after an interruption, without the notes that it missed", () => {
    const loudest = peak(between(both, 0, interrupted));
    const after = peak(between(both, interrupted, interrupted + 1));
    expect(after < loudest, `it bursts out at ${after}, over ${loudest}`);
    expect(peak(between(both, interrupted + 1, interrupted + 3)) > 0.1, "it stays silent");
  });
}

async function takeAPhoneCall(tab) {
  const before = { harvest: await saved(tab), picture: await picture(tab) };
  await tab.run(() => simulation.setHidden(true));
  await tab.run(() => simulation.interrupt(120));
  const after = { harvest: await saved(tab), picture: await picture(tab) };
  await tab.wait(1);

  await check("a hidden page rests while its sound is interrupted, and then plays on", async () => {
    expect(after.harvest === before.harvest, `it went on to harvest ${after.harvest}`);
    expect(after.picture === before.picture, "the crab moved");
    expect((await picture(tab)) !== after.picture, "it has stopped");
  });
  await tab.run(() => simulation.setHidden(false));
}

async function leaveForAnHour(tab) {
  await tab.press("Mute");
  await tab.wait(3600);
  const harvests = await tab.savedHarvests();
  const places = arm => arm.colonies.map(colony => colony.place).sort();
  const tunes = new Set(harvests.map(verse => `${places(verse.low)} and ${places(verse.high)}`));

  await check("an hour on the page brings 60 tunes or more, and nine in ten are different", () => {
    expect(harvests.length >= 60, `there are ${harvests.length} harvests`);
    expect(tunes.size >= 0.9 * harvests.length, `${tunes.size} of ${harvests.length} differ`);
  });
}

async function sleepForTenMinutes(tab) {
  const before = await saved(tab);
  await tab.run(() => simulation.doze(600));
  await tab.wait(0);
  const onWaking = await picture(tab);
  await tab.wait(6);

  await check("after a sleep, the crab carries on and doesn't rush to catch up", async () => {
    const after = await saved(tab);
    expect(after <= before + 1, `it went from harvest ${before} to ${after}`);
    expect((await picture(tab)) !== onWaking, "it has stopped");
  });
}

await check("the page can be listened to from start to end", async browser => {
  const tab = await SimulatedTab.open(browser);
  await tab.visitUnpainted();
  await listenToAVerse(tab);
  await takeAPhoneCall(tab);
  await leaveForAnHour(tab);
  await sleepForTenMinutes(tab);
});
