#!/usr/bin/env node
// Turns a page down to 0 and up again from a second tab, while it's really hidden.
import { setTimeout as sleep } from "node:timers/promises";
import { check, expectSame } from "../test/helpers/check.mjs";

const beat = 270;

// Notes when each tone is due, in milliseconds, and the last level that the sound was faded to.
function listenIn() {
  window.heard = { tones: [] };
  const { start } = OscillatorNode.prototype;
  OscillatorNode.prototype.start = function (time) {
    const due = Date.now() + 1000 * (time - this.context.currentTime);
    if (!(Math.abs(due - heard.tones.at(-1)) < 30)) heard.tones.push(due);
    start.call(this, time);
  };
  const { setTargetAtTime } = AudioParam.prototype;
  AudioParam.prototype.setTargetAtTime = function (level, ...rest) {
    if (level > 0) heard.level = level;
    return setTargetAtTime.call(this, level, ...rest);
  };
}

// It's turned down as the comb's run ends, which leaves the most silent beats to get through.
async function restAndTurnUp(browser, setting, button) {
  const first = await browser.newTab();
  await first.prepare(listenIn);
  await first.visit("/");
  await first.click("#listen");
  if (button) await first.press(button);
  const second = await browser.newTab();
  await second.visit("/");
  await second.press("Pause");
  expectSame(await first.run(() => document.hidden), true);
  if (!button) {
    await second.until(() => localStorage.getItem("garden") !== null);
    await sleep(13.5 * beat);
  }

  await second.slide("Volume", 0);
  const before = await second.stored("garden");
  await sleep(150_000);
  expectSame((await second.stored("garden")) === before, true);

  const turnedUp = Date.now();
  await second.slide("Volume", setting);
  await sleep(25_000);
  const { tones, level } = await first.run(() => heard);
  return { level, tones: tones.map(it => it - turnedUp).filter(it => it > 0) };
}

for (const [setting, share] of [[60, 0.36], [5, 0.0025]]) {
  check(`a hidden page rests at 0, and at ${setting} is heard within five seconds, in time`, async browser => {
    const { level, tones } = await restAndTurnUp(browser, setting);
    expectSame({ level, isSoonHeard: tones[0] < 5000 }, { level: share, isSoonHeard: true });

    // Each stroke of 16 beats has 13 with notes.
    const beats = tones.slice(0, 52).map(it => Math.round((it - tones[0]) / beat));
    expectSame(beats, [...Array(64).keys()].filter(it => it % 16 < 13));
  });
}

for (const [state, button] of [["muted", "Mute"], ["paused", "Pause"]]) {
  check(`a hidden page that's ${state} stays silent when it's turned up`, async browser => {
    expectSame((await restAndTurnUp(browser, 60, button)).tones, []);
  });
}
