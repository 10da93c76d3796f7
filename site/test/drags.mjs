#!/usr/bin/env node
// However a slider's drag ends, the page shows what's saved.
import { ok } from "node:assert/strict";
import { finger, mouse, named, placeOn, pressKeys } from "./support/input.mjs";
import { sliders } from "./support/reading.mjs";
import { runTests, seeded } from "./support/runner.mjs";
import { openStarters } from "./support/shelves.mjs";

// What a tab shows of the open sample.
async function sampleIn(tab) {
  const { Tolerance, "x-height": size } = await sliders(tab);
  const inks = await tab.run(() => [...document.querySelectorAll("#sheet .ink")].map((it) => it.outerHTML));
  return [Tolerance, size, ...inks];
}

// A save takes a moment to reach another tab.
async function comeToAgree(tab, second) {
  for (let tries = 0; tries < 50; tries++) {
    if (`${await sampleIn(tab)}` === `${await sampleIn(second)}`) return true;
  }
  return false;
}

// Things that can happen in the middle of a drag. Some take the slider away, or put a dialog over it.
const interruptions = {
  ...Object.fromEntries(
    ["Escape", "ctrl+z", "n", "w", "d", "?"].map((key) => [key, (tab) => pressKeys(tab, key)]),
  ),
  "another tab's change": (_, second) => pressKeys(second, "Escape n c"),
};

const tests = {};
for (const [pointerName, pointer] of Object.entries({ mouse, finger })) {
  tests[`however a ${pointerName}'s drag ends, the page shows what's saved`] = async (open) => {
    const tab = await open();
    const second = await tab.openSecond();
    await second.waitFor(() => document.querySelector(".card-count") !== null);
    const below = seeded(pointerName.length);
    for (const [name, interrupt] of Object.entries(interruptions)) {
      for (const ending of ["there", "at its start", "off the track"]) {
        await pressKeys(tab, "s Escape n");
        const labels = Object.keys(await sliders(tab));
        const label = labels[below(labels.length)];
        const share = await tab.run((it) => {
          const { value, min, max, offsetWidth } = document.querySelector(it);
          return (8 + ((offsetWidth - 16) * (value - min)) / (max - min)) / offsetWidth;
        }, named(label));
        const start = await placeOn(tab, named(label), share);
        const far = { ...start, x: start.x + (share < 0.5 ? 1 : -1) * (30 + below(30)) };
        await pointer.press(tab, start);
        await pointer.move(tab, far);
        await tab.settle();
        await interrupt(tab, second);
        await tab.settle();
        const end = { there: far, "at its start": start, "off the track": { x: 600, y: 20 } }[ending];
        await pointer.move(tab, end);
        await pointer.lift(tab, end);
        ok(await comeToAgree(tab, second), `${label} wasn't saved, let go ${ending} after ${name}`);
      }
    }
  };
}

await runTests(tests, openStarters);
