// Uses the seed tin on the built site, for longer than a page test can afford.
import { beat, check, click, press, runChecks } from "./ear.js";

const { wait } = window.rig;

const all = (selector, within = document) => [...within.querySelectorAll(selector)];
const harvests = () => JSON.parse(localStorage.getItem("garden"))?.harvests ?? [];
const dots = (row, selector) => all(selector, row).map(dot => dot.getAttribute("cx")).sort();
const tin = () => all(".tin li").map(row => `${row.querySelector(".name").textContent} ${dots(row, ".note")}`);

async function waitForHarvest(number) {
  while ((harvests().at(-1)?.number ?? 0) < number) await wait(20 * beat);
}

async function outlastTheCalendar() {
  await waitForHarvest(4);
  const rowDots = number => dots(all("ol > li")[number - 1], ".eaten, .missed");
  const kept = [`Dwarf Lullaby ${rowDots(4)}`, `Pale Murmur ${rowDots(2)}`];
  await press("Keep No. 2");
  await press("Keep No. 4");
  await click("New packet");
  await click("Dig it up");
  await waitForHarvest(130);

  check("the tin's tunes outlast a new packet and 130 harvests", expect => {
    expect(harvests()[0].number === 11, `the calendar starts at ${harvests()[0].number}`);
    expect(`${tin()}` === `${kept}`, `it holds ${tin()}, and not ${kept}`);
  });
}

await runChecks(outlastTheCalendar);
