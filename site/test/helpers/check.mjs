// How a script states its checks and reports them.
import { isDeepStrictEqual } from "node:util";
import { Browser } from "./chromium.mjs";

// Each check gets a browser of its own, with nothing saved, which starts only if a tab is opened.
export async function check(title, body) {
  const browser = new Browser();
  try {
    await body(browser);
    console.log(`ok: ${title}`);
  } catch (error) {
    console.log(`FAILED: ${title}\n  ${error.message}`);
    process.exitCode = 1;
  } finally {
    await browser.discard();
  }
}

export function expect(holds, otherwise) {
  if (!holds) throw new Error(otherwise);
}

export function expectSame(found, wanted) {
  expect(isDeepStrictEqual(found, wanted), `it's ${JSON.stringify(found)}, and not ${JSON.stringify(wanted)}`);
}

// Gives a function that picks one of some choices, in the same way on every run.
export function chooser(seed) {
  let luck = seed;
  return choices => choices[((luck = (luck * 48_271) % 2_147_483_647) >> 8) % choices.length];
}
