// Plays a verse on the page, and checks the samples that reach the speakers. Times are in seconds.
import { beat, between, check, click, isStruck, level, peak, pitchOf, range, runChecks } from "./ear.js";

const { wait, doze, interrupt, setHidden, recording } = window.rig;
const silence = 0.0001;

const picture = () => document.querySelector(".crab-body").getAttribute("transform");
const saved = () => JSON.parse(localStorage.getItem("garden")).harvests.at(-1).number;

// The seeds in the picture, each with its pitch and the time when it first meets the water.
function seedsDrawn() {
  return [...document.querySelectorAll(".tuft:has(.cluster)")].map(tuft => {
    const side = tuft.classList.contains("low") ? "low" : "high";
    const place = Number(tuft.dataset.place);
    const turn = side === "low" ? 12 - place : place;
    return { side, pitch: pitchOf(side, place), time: (turn + 1.5) * beat };
  });
}

async function listenToAVerse() {
  const seeds = seedsDrawn();
  await click("Listen");
  let harvest = 0;
  while (!document.querySelector(".progress").textContent.startsWith("Harvest") && harvest < 52) {
    await wait(beat);
    harvest += beat;
  }

  await wait(22 * beat);
  const muted = harvest + 22 * beat + 1;
  await wait(1);
  await click("Mute");
  await wait(1);
  await click("Listen");
  await wait(1);
  const interrupted = muted + 2;
  await interrupt(20);
  await wait(3);

  const { left, right } = await recording();
  const both = left.map((it, i) => it + right[i]);

  check("both speakers sound all through a verse and its harvest, and neither clips", expect => {
    for (const samples of [left, right]) {
      expect(0.2 < peak(samples) && peak(samples) < 1, `the peak is ${peak(samples)}`);
      for (const time of range(0, Math.floor(muted) - 2)) {
        expect(peak(between(samples, time, time + 2)) > 0.01, `it's silent at ${time}`);
      }
    }
  });

  // The low arm's ticks are too near the pitch of ringing notes to be picked out.
  check("the high arm is played to the claw and back, in the middle of each beat", expect => {
    for (const place of range(0, 13)) {
      expect(isStruck(both, "high", place, (1.5 + place) * beat), `${place} is missed going out`);
      expect(isStruck(both, "high", place, (29.5 - place) * beat), `${place} is missed coming back`);
    }
  });

  check("each seed is heard at its own pitch, on the side where it's drawn", expect => {
    expect(seeds.length === 5, `there are ${seeds.length} seeds`);
    for (const { side, pitch, time } of seeds) {
      expect(level(between(both, time, time + 0.2), pitch) > 0.12, `${pitch} Hz doesn't ring`);

      // A side is told by a note's start, before the echo comes back from all around.
      const start = samples => level(between(samples, time, time + 0.06), pitch);
      const [near, far] = (side === "low" ? [left, right] : [right, left]).map(start);
      expect(near > 1.1 * far, `${pitch} Hz is ${near} on its side, and ${far} opposite`);
    }
  });

  check("the comb runs down the high arm at three notes to a beat", expect => {
    for (const turn of range(0, 13)) {
      expect(isStruck(both, "high", 12 - turn, harvest + (5.3 + turn / 3) * beat), `${12 - turn} is missed`);
    }
  });

  check("Mute silences even the echo, and Listen brings the sound back", expect => {
    expect(peak(between(both, muted + 0.4, muted + 1)) < silence, "it isn't silenced");
    expect(peak(between(both, muted + 1, muted + 2)) > 0.01, "it stays silent");
  });

  check("the sound comes back after an interruption, without the notes that it missed", expect => {
    const loudest = peak(between(both, 0, interrupted));
    const after = peak(between(both, interrupted, interrupted + 1));
    expect(after < loudest, `it bursts out at ${after}, over ${loudest}`);
    expect(peak(between(both, interrupted + 1, interrupted + 3)) > 0.1, "it stays silent");
  });
}

async function takeAPhoneCall() {
  const before = { harvest: saved(), picture: picture() };
  setHidden(true);
  await interrupt(120);
  const after = { harvest: saved(), picture: picture() };
  await wait(1);

  check("a hidden page rests while its sound is interrupted, and then plays on", expect => {
    expect(after.harvest === before.harvest, `it went on to harvest ${after.harvest}`);
    expect(after.picture === before.picture, "the crab moved");
    expect(picture() !== after.picture, "it has stopped");
  });
  setHidden(false);
}

async function leaveForAnHour() {
  await click("Mute");
  await wait(3600);
  const { harvests } = JSON.parse(localStorage.getItem("garden"));
  const places = arm => arm.colonies.map(colony => colony.place).sort();
  const tunes = new Set(harvests.map(verse => `${places(verse.low)} and ${places(verse.high)}`));

  check("an hour on the page brings 60 tunes or more, and nine in ten are different", expect => {
    expect(harvests.length >= 60, `there are ${harvests.length} harvests`);
    expect(tunes.size >= 0.9 * harvests.length, `${tunes.size} of ${harvests.length} differ`);
  });
}

async function sleepForTenMinutes() {
  const before = saved();
  doze(600);
  await wait(0);
  const onWaking = picture();
  await wait(6);

  check("after a sleep, the crab carries on and doesn't rush to catch up", expect => {
    expect(saved() <= before + 1, `it went from harvest ${before} to ${saved()}`);
    expect(picture() !== onWaking, "it has stopped");
  });
}

await runChecks(listenToAVerse, takeAPhoneCall, leaveForAnHour, sleepForTenMinutes);
