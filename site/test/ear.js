// What the checks share: ways to work the page, measure its sound and report. Times are in seconds.
const { sampleRate, wait } = window.rig;
export const beat = 0.27;

export async function click(label) {
  [...document.querySelectorAll("button")].find(it => it.textContent.trim() === label).click();
  await wait(0);
}

export async function press(label) {
  document.querySelector(`[aria-label='${label}']`).click();
  await wait(0);
}

export const range = (from, to) => Array.from({ length: to - from }, (_, i) => from + i);
export const between = (samples, from, to) => samples.subarray(from * sampleRate, to * sampleRate);
export const peak = samples => samples.reduce((most, it) => Math.max(most, Math.abs(it)), 0);

// How loud one frequency is.
export function level(samples, frequency) {
  let [x, y] = [0, 0];
  for (const [i, sample] of samples.entries()) {
    const tapered = sample * Math.sin((Math.PI * i) / samples.length) ** 2;
    const angle = (2 * Math.PI * frequency * i) / sampleRate;
    x += tapered * Math.cos(angle);
    y += tapered * Math.sin(angle);
  }
  return (4 * Math.hypot(x, y)) / samples.length;
}

// In the Meadow tuning.
export function pitchOf(side, place) {
  const step = (side === "low" ? 3 : 11) + Math.floor(place / 2) + 2 * (place % 2);
  return 73.416 * 2 ** Math.floor(step / 5) * [1, 9 / 8, 5 / 4, 3 / 2, 5 / 3][step % 5];
}

// Whether this bristle is struck at this time, going by the tick that starts its note in Hum.
export function isStruck(samples, side, place, time) {
  const tick = from => level(between(samples, from, from + 0.02), 6 * pitchOf(side, place));
  return tick(time) > 0.002 && tick(time) > 3 * tick(time - 0.02);
}

const results = [];

export function check(title, body) {
  const failures = [];
  body((holds, otherwise) => holds || failures.push(otherwise));
  results.push({ title, failure: failures.join("; ") });
}

export async function runChecks(...steps) {
  try {
    // Nothing here needs the picture to be painted, which is slow.
    document.body.style.display = "none";
    await wait(0);
    for (const step of steps) await step();
  } catch (error) {
    results.push({ title: "the checks run to their end", failure: error.stack });
  }

  // The page's content policy may not allow a request, so listen.mjs reads this from Chromium's log.
  console.log(`results: ${encodeURIComponent(JSON.stringify(results))}`);
}
