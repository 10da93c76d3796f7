#!/usr/bin/env node
// A press that's within half a second and 24 pixels of the click that closed a dialog does nothing.
import { deepEqual, equal } from "node:assert/strict";
import { clickByMouse, finger, focusOn, mouse, named, placeOn, pressKeys, stylus } from "./support/input.mjs";
import { savedShelf, sliders } from "./support/reading.mjs";
import { runTests, seeded } from "./support/runner.mjs";
import { openStarters } from "./support/shelves.mjs";

// Each event is given its time, in seconds, so that a busy machine makes no difference.
async function press(tab, pointer, timestamp, from, to = from) {
  await pointer.press(tab, from, { timestamp });
  if (to !== from) await pointer.move(tab, to, { timestamp });
  await pointer.lift(tab, to, { timestamp });
  await tab.settle();
}

const hasDialog = (tab) => tab.run(() => document.querySelector("dialog") !== null);
const strokeCount = (tab) => tab.run(() => document.querySelectorAll("#sheet .ink").length);

// All that a press could do, apart from hovering.
const everything = async (tab) => [
  await savedShelf(tab),
  await sliders(tab),
  await tab.run(() => [
    document.querySelector("#sheet").innerHTML,
    document.querySelectorAll("dialog, :checked, [role=switch]").length,
    document.activeElement.ariaLabel,
    ...[...document.querySelectorAll("[aria-pressed=true]")].map((it) => it.textContent),
  ]),
];

// Opens a dialog by the keyboard, and closes it with a click at this element. Gives where and when.
async function close(tab, pointer, opener, selector, across = 0.5) {
  await focusOn(tab, named(opener));
  await pressKeys(tab, "Enter");
  const place = await placeOn(tab, selector, across);
  const time = (tab.time = Math.max(Date.now() / 1000, (tab.time ?? 0) + 1));
  await press(tab, pointer, time, place);
  equal(await hasDialog(tab), false, `${selector} didn't close the dialog`);
  return [place, time];
}

// A click outside a dialog closes it too, so any control can be what's under the second.
const closings = [
  ["Export set", ".set-name[data-place='1'] button"],
  ["Export set", `.set-list ${named("Close")}`],
  ["Help", ".help footer button"],
  ["Delete sample", ".confirm-buttons button:not(.danger)"],
  ["Help", ".sheet", 0.1],
  ["Help", named("Tolerance"), 0.8],
  ["Export set", named("Width"), 0.8],
  ["Export set", `${named("Kind of outline")} button:last-child`],
  ["Export set", `${named("Small screens")} header label`, 0.7],
  ["Help", named("Open ampersand")],
  ["Help", named("Sample name"), 0.2],
  ["Help", named("Export set")],
  ["Delete sample", ".confirm-buttons .danger"],
];

const tests = {};
for (const [name, pointer] of Object.entries({ mouse, stylus, finger })) {
  for (const [tool, key] of [["Shape", "s"], ["Draw", "d"]]) {
    tests[`with ${tool} chosen, a ${name}'s second press does nothing, whatever is under it`] = async (open) => {
      const tab = await open();
      await pressKeys(tab, key);
      const below = seeded(name.length + tool.length);
      for (const closing of closings) {
        const [{ x, y }, time] = await close(tab, pointer, ...closing);
        const before = await everything(tab);
        const from = { x: x - 5 + below(11), y: y - 5 + below(11) };
        await press(tab, pointer, time + 0.05 + below(20) / 100, from);
        await press(tab, pointer, time + 0.45, from, { x: x - 60, y });
        deepEqual(await everything(tab), before, `it did something at ${closing[1]}`);
      }
    };
  }

  tests[`a ${name}'s press acts if it's later or further, or if a key closed the dialog`] = async (open) => {
    const tab = await open();
    await pressKeys(tab, "d");
    for (const [wait, right, down, dots] of [
      [0.48, 16, 16, 0], [0.52, 0, 0, 1], [0.1, -23, 0, 0], [0.1, 18, 18, 1], [0.1, 0, -26, 1],
    ]) {
      const [{ x, y }, time] = await close(tab, pointer, "Help", ".sheet", 0.1);
      const before = await strokeCount(tab);
      await press(tab, pointer, time + wait, { x: x + right, y: y + down });
      equal(await strokeCount(tab), before + dots, `after ${wait} s, at ${right} and ${down} px`);
    }

    await clickByMouse(tab, named("Help"));
    const [before, place] = [await strokeCount(tab), await placeOn(tab, ".help h2")];
    await press(tab, pointer, tab.time + 1, place);
    await pressKeys(tab, "Escape");
    await press(tab, pointer, tab.time + 1.2, place);
    equal(await strokeCount(tab), before + 1);
  };

  tests[`a ${name}'s double click in a dialog that stays open counts twice`] = async (open) => {
    const tab = await open();
    await clickByMouse(tab, named("Export set"));
    const [place, time] = [await placeOn(tab, named("Include ink")), Date.now() / 1000];
    for (const [wait, isTicked] of [[0, false], [0.15, true]]) {
      await press(tab, pointer, time + wait, place);
      equal((await savedShelf(tab)).samples[2].is_ticked, isTicked);
    }
  };
}

await runTests(tests, openStarters);
