#!/usr/bin/env node
// Times the built page with 200 samples and with four, and prints the milliseconds.
import { ok } from "node:assert/strict";
import { savedText, withChromium } from "./chromium.mjs";

const rounds = 3;

async function starterHello(openTab) {
  const tab = await openTab({});
  await tab.waitFor(() => document.querySelector(".card-title") !== null);
  await click(`[aria-label="Open hello"]`)(tab);
  return JSON.parse(await tab.run(savedText)).samples[1];
}

// Each copy has its first knot one pixel further right than the last.
function shelfOf(hello, count) {
  const samples = Array.from({ length: count }, (_, at) => {
    const sample = structuredClone({ ...hello, name: `hello ${at + 1}` });
    sample.strokes[0].knots[0].x += at;
    return sample;
  });
  return { library: JSON.stringify({ samples, open: 0 }) };
}

const click = (selector) => (tab) => tab.run((it) => document.querySelector(it).click(), selector);

async function press(tab, key) {
  await tab.run(() => document.querySelector("#sheet").focus());
  for (const type of ["keyDown", "keyUp"]) await tab.send("Input.dispatchKeyEvent", { type, key });
}

// Moves the mouse from the selected knot, a frame at a time.
const mouse = (type, moves) => async (tab) => {
  const { x, y } = await tab.run(() => document.querySelector(".knot.selected").getBoundingClientRect().toJSON());
  for (let move = 0; move < moves; move++) {
    const place = { x: x + 4 + 2 * move, y: y + 4 };
    await tab.send("Input.dispatchMouseEvent", { type, ...place, button: "left" });
    await tab.run(() => new Promise(requestAnimationFrame));
  }
};

const enter = (label, change) => (tab) =>
  tab.run((label, change) => {
    const field = document.querySelector(`input[aria-label="${label}"]`);
    field.value = field.type === "range" ? field.valueAsNumber + change : field.value + change;
    for (const type of ["input", "change"]) field.dispatchEvent(new Event(type, { bubbles: true }));
  }, label, change);

// Saves the shelf as another tab would, with its last sample moved to the front.
function reorderElsewhere() {
  const key = Object.keys(localStorage).find((key) => key.endsWith("/library"));
  const { samples } = JSON.parse(localStorage[key]);
  localStorage[key] = JSON.stringify({ samples: [samples.pop(), ...samples], open: 0 });
  dispatchEvent(new StorageEvent("storage", { key, storageArea: localStorage }));
}

// Each is timed until the page has shown it. A round leaves the shelf as long as it found it.
const steps = [
  ["reload", (tab) => tab.reload()],
  ["duplicate", click(`[aria-label="Duplicate sample"]`)],
  ["ask", click(`[aria-label="Delete sample"]`)],
  ["delete", click("dialog .danger")],
  ["undo", click(`[aria-label="Undo"]`)],
  ["redo", click(`[aria-label="Redo"]`)],
  ["new", click(".card-button.new")],
  ["delete blank", click(`[aria-label="Delete sample"]`)],
  ["tool", (tab) => press(tab, "s")],
  ["open", click(".card-button")],
  ["grip", mouse("mousePressed", 1)],
  ["drag 20 times", mouse("mouseMoved", 20)],
  ["drop", mouse("mouseReleased", 1)],
  ["nudge", (tab) => press(tab, "ArrowDown")],
  ["rename", enter("Sample name", "x")],
  ["slider", enter("Tolerance", 5)],
  ["other tab", (tab) => tab.run(reorderElsewhere)],
];

// The best of a few rounds, since the machine may be busy.
async function timesOf(tab) {
  const best = {};
  for (let round = 0; round < rounds; round++) {
    for (const [name, step] of steps) {
      const start = performance.now();
      await step(tab);
      await tab.settle();
      best[name] = Math.min(best[name] ?? Infinity, Math.round(performance.now() - start));
    }
  }
  return best;
}

await withChromium(async (openTab) => {
  const hello = await starterHello(openTab);
  const times = {};
  for (const count of [4, 200]) {
    const tab = await openTab(shelfOf(hello, count));
    await tab.waitFor(() => document.querySelector(".card-title") !== null);
    times[count] = await timesOf(tab);
  }

  const names = steps.map(([name]) => name);
  console.table(names.map((step) => ({ step, four: times[4][step], long: times[200][step] })));
  const slow = names.filter((step) => times[200][step] > 3 * times[4][step] + 300);
  ok(slow.length === 0, `a long shelf slows these: ${slow.join(", ")}`);
});
