// Measures a recording. Times are in seconds. The beat and the pitches are written out again here,
// so that a slip in the page's own doesn't change them too.
export const sampleRate = 24_000;
export const beat = 0.27;

export const range = (from, to) => Array.from({ length: to - from }, (_, i) => from + i);
export const between = (samples, from, to) => samples.subarray(from * sampleRate, to * sampleRate);
export const peak = samples => samples.reduce((most, it) => Math.max(most, Math.abs(it)), 0);

// How loud one frequency is.
export function level(samples, frequency) {
  let [x, y] = [0, 0];
  for (const [i, sample] of samples.entries()) {
    const tapered = sample * Math.sin((Math.PI * i) / samples.length) ** 2;
    const angle = (2 * Math.PI * frequency * i) / sampleRate;
    x += tapered * Math.cos(angle);
    y += tapered * Math.sin(angle);
  }
  return (4 * Math.hypot(x, y)) / samples.length;
}

// In the Meadow tuning.
export function pitchOf(side, place) {
  const step = (side === "low" ? 3 : 11) + Math.floor(place / 2) + 2 * (place % 2);
  return 73.416 * 2 ** Math.floor(step / 5) * [1, 9 / 8, 5 / 4, 3 / 2, 5 / 3][step % 5];
}

// Whether this bristle is struck at this time, going by the tick that starts its note in Hum.
export function isStruck(samples, side, place, time) {
  const tick = from => level(between(samples, from, from + 0.02), 6 * pitchOf(side, place));
  return tick(time) > 0.002 && tick(time) > 3 * tick(time - 0.02);
}
