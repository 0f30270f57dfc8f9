// Moves the volume slider, and checks how much of the garden's sound reaches the speakers.
import { beat, between, check, click, peak, press, range, runChecks } from "./ear.js";

const { wait, setHidden, tapLimiter, recordedTime, recording } = window.rig;

const strength = samples => Math.sqrt(samples.reduce((sum, it) => sum + it * it, 0));

async function slide(setting) {
  const slider = document.querySelector("[aria-label=Volume]");
  slider.value = setting;
  slider.dispatchEvent(new Event("input", { bubbles: true }));
  await wait(0);
}

// A frame has the same storage as the page, which hears of its writes as it does of another tab's.
async function slideInAnotherTab(setting) {
  const heard = new Promise(resolve => addEventListener("storage", resolve, { once: true }));
  const frame = document.body.appendChild(document.createElement("iframe"));
  frame.contentWindow.localStorage.setItem("volume", setting);
  await heard;
  await wait(0);
}

// Each is a span of the recording, and the share of the sound that should get through in it.
const spans = [];

async function expectShare(title, share, seconds) {
  await wait(0.5);
  const from = recordedTime();
  await wait(seconds);
  spans.push({ title, share, from, to: recordedTime() });
}

async function slideDuringAVerse() {
  await click("Listen");
  await expectShare("on a first visit, Listen gives the whole sound", 1, 16);
  const slid = recordedTime();
  await slide(0);
  await expectShare("half a second after a slide to 0, ripe notes are silent", 0, 2);
  await slide(50);
  await expectShare("at 50, the music is back at a quarter", 0.25, 2);
  while (!document.querySelector(".progress").textContent.startsWith("Harvest")) await wait(beat);
  await expectShare("the comb is at a quarter too", 0.25, 22 * beat);
  return slid;
}

// Each lasts just a sway, so the next one starts from the same point.
async function playEncores(settings) {
  await press("Keep No. 1");
  await click("Pause");
  await wait(6);
  const starts = [];
  for (const setting of settings) {
    await slide(setting);
    await wait(0.5);
    starts.push(recordedTime());
    await press("Hear Early Murmur");
    await wait(31.5 * beat);
    await click("Pause");
    await wait(6);
    if (document.querySelector(".requested")) await press("Stop Early Murmur");
  }
  return starts;
}

async function slideWhileMuted() {
  await click("Mute");
  await slide(30);
  await press("Hear No. 1 again");
  await expectShare("a ▷ plays at 0.09 after a slide to 30 with the sound off", 0.09, 2);
  await click("Mute");
  await slide(100);
  await expectShare("Mute stays silent after a slide to 100", 0, 1);
  await click("Listen");
  await expectShare("Listen then gives the whole sound", 1, 1);
  setHidden(true);
  await slideInAnotherTab(60);
  await expectShare("a hidden page plays at 0.36 once another tab has slid to 60", 0.36, 1);
}

async function listenToTheSlider() {
  tapLimiter(100);
  const slid = await slideDuringAVerse();
  const [loud, half, faint] = await playEncores([100, 50, 10]);
  await slideWhileMuted();

  const { left, right, tapped } = await recording();
  const mono = left.map((it, i) => (it + right[i]) / 2);

  for (const { title, share, from, to } of spans) {
    check(title, expect => {
      const whole = between(tapped, from, to);
      const astray = peak(between(mono, from, to).map((it, i) => it - share * whole[i]));
      expect(peak(whole) > 0.02, "there's nothing to hear");
      expect(astray < 0.0001 * peak(whole), `it's ${astray} away from that`);
    });
  }

  check("ringing notes fade to 0 without a click", expect => {
    const shares = range(0, 100).map(step => {
      const [from, to] = [step, step + 1].map(it => slid + (it - 1) * 0.002);
      return strength(between(mono, from, to)) / strength(between(tapped, from, to));
    });
    const steepest = Math.max(...shares.slice(1).map((it, i) => Math.abs(it - shares[i])));
    expect(shares[0] > 0.99 && shares.at(-1) < 0.05, `it goes from ${shares[0]} to ${shares.at(-1)}`);
    expect(steepest < 0.1, `it drops by ${steepest} in two milliseconds`);
  });

  check("the slider never makes the sound louder", expect => {
    expect(mono.every((it, i) => Math.abs(it) <= Math.abs(tapped[i]) + 1e-6), "it does");
  });

  check("on each side, an encore at 50 is a quarter of one at 100, and at 10 a hundredth", expect => {
    for (const samples of [left, right]) {
      const whole = between(samples, loud, loud + 14);
      expect(peak(whole) > 0.1, "there's nothing to hear");
      for (const [start, share] of [[half, 0.25], [faint, 0.01]]) {
        const soft = between(samples, start, start + 15);
        const astray = strength(whole.map((it, i) => soft[i] / share - it)) / strength(whole);
        expect(astray < 0.05, `at ${share}, it's ${astray} away from that`);
      }
    }
  });
}

await runChecks(listenToTheSlider);
