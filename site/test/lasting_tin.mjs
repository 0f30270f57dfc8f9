#!/usr/bin/env node
// Keeps two tunes, and waits for more harvests than the calendar holds.
import { check, expectSame } from "./helpers/check.mjs";
import { SimulatedTab } from "./helpers/simulated_tab.mjs";

// Where each of these dots is, across its row.
function dots(tab, selector) {
  return tab.run(selector => [...document.querySelectorAll(selector)].map(dot => dot.getAttribute("cx")).sort(), selector);
}

await check("the tin's tunes outlast a new packet and 130 harvests", async browser => {
  const tab = await SimulatedTab.open(browser);
  await tab.visitUnpainted();
  await tab.growTo(5);
  const harvested = number => dots(tab, `ol > li:nth-child(${number}) :is(.eaten, .missed)`);
  const wanted = [await harvested(4), await harvested(2)];
  await tab.press("Keep No. 2");
  await tab.press("Keep No. 4");
  await tab.press("New packet");
  await tab.press("Dig it up");
  await tab.growTo(131);

  const kept = row => dots(tab, `.tin li:nth-child(${row}) .note`);
  expectSame((await tab.savedHarvests())[0].number, 11);
  expectSame(await tab.tinNames(), ["Dwarf Lullaby", "Pale Murmur"]);
  expectSame([await kept(1), await kept(2)], wanted);
});
