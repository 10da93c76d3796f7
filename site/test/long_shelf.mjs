#!/usr/bin/env node
// Times the built page with 200 samples and with four, and prints the milliseconds.
import { ok } from "node:assert/strict";
import { savedText, withChromium } from "./chromium.mjs";

const rounds = 3;

async function starterHello(openTab) {
  const tab = await openTab({});
  await tab.waitFor(() => document.querySelector(".card-title") !== null);
  await click(`[aria-label="Open hello"]`)(tab);
  return JSON.parse(await tab.run(savedText)).samples[1];
}

// Each copy has its first knot one pixel further right than the last.
function shelfOf(hello, count) {
  const samples = Array.from({ length: count }, (_, at) => {
    const sample = structuredClone({ ...hello, name: `hello ${at + 1}` });
    sample.strokes[0].knots[0].x += at;
    return sample;
  });
  return { library: JSON.stringify({ samples, open: 0 }) };
}

const click = (selector) => (tab) => tab.run((it) => document.querySelector(it).click(), selector);

// Each is timed until the page has shown it. A round leaves the shelf as long as it found it.
const steps = [
  ["reload", (tab) => tab.reload()],
  ["duplicate", click(`[aria-label="Duplicate sample"]`)],
  ["ask", click(`[aria-label="Delete sample"]`)],
  ["delete", click("dialog .danger")],
  ["undo", click(`[aria-label="Undo"]`)],
  ["redo", click(`[aria-label="Redo"]`)],
];

// The best of a few rounds, since the machine may be busy.
async function timesOf(tab) {
  const best = {};
  for (let round = 0; round < rounds; round++) {
    for (const [name, step] of steps) {
      const start = performance.now();
      await step(tab);
      await tab.settle();
      best[name] = Math.min(best[name] ?? Infinity, Math.round(performance.now() - start));
    }
  }
  return best;
}

await withChromium(async (openTab) => {
  const hello = await starterHello(openTab);
  const times = {};
  for (const count of [4, 200]) {
    const tab = await openTab(shelfOf(hello, count));
    await tab.waitFor(() => document.querySelector(".card-title") !== null);
    times[count] = await timesOf(tab);
  }

  console.table(times);
  const slow = steps.map(([name]) => name).filter((it) => times[200][it] > 3 * times[4][it] + 300);
  ok(slow.length === 0, `a long shelf slows these: ${slow.join(", ")}`);
});
