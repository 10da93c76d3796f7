#!/usr/bin/env node
// Tries the built page with 200 samples, and prints its times in milliseconds beside those for four.
import { deepEqual, equal, ok } from "node:assert/strict";
import { withChromium } from "./support/chromium.mjs";
import {
  clickByScript, enterByScript, focusOn, fromSelectedKnot, mouse, named, pressKeys,
} from "./support/input.mjs";
import { downloadedText, hasEveryPicture, pointsIn, valueOf } from "./support/reading.mjs";
import { openHellos } from "./support/shelves.mjs";

const rounds = 3;

// These give steps.
const clicking = (selector) => (tab) => clickByScript(tab, selector);
const atKnot = (send, count) => (tab) => fromSelectedKnot(tab, send, count);

const pressing = (key) => async (tab) => {
  await focusOn(tab, "#sheet");
  await pressKeys(tab, key, { settles: false });
};

const changing = (selector, change) => async (tab) =>
  enterByScript(tab, selector, change(await valueOf(tab, selector)));

// Saves the shelf as another tab would, with its last sample moved to the front.
function reorderElsewhere() {
  const key = Object.keys(localStorage).find((key) => key.endsWith("/library"));
  const { samples } = JSON.parse(localStorage[key]);
  localStorage[key] = JSON.stringify({ samples: [samples.pop(), ...samples], open: 0 });
  dispatchEvent(new StorageEvent("storage", { key, storageArea: localStorage }));
}

// Each is timed until the page has shown it. A round leaves the shelf as long as it found it.
const steps = [
  ["reload", (tab) => tab.reload()],
  ["duplicate", clicking(named("Duplicate sample"))],
  ["ask", clicking(named("Delete sample"))],
  ["delete", clicking("dialog .danger")],
  ["undo", clicking(named("Undo"))],
  ["redo", clicking(named("Redo"))],
  ["new", clicking(".card-button.new")],
  ["delete blank", clicking(named("Delete sample"))],
  ["tool", pressing("s")],
  ["open", clicking(".card-button")],
  ["grip", atKnot(mouse.press)],
  ["drag 20 times", atKnot(mouse.move, 20)],
  ["drop", atKnot(mouse.lift)],
  ["nudge", pressing("ArrowDown")],
  ["rename", changing(named("Sample name"), (text) => `${text}x`)],
  ["label", changing("#label", (text) => `${text}x`)],
  ["slider", changing(named("Tolerance"), (value) => Number(value) + 5)],
  ["other tab", (tab) => tab.run(reorderElsewhere)],
];

// The best of a few rounds, since the machine may be busy.
async function timesOf(tab, steps) {
  const best = {};
  for (let round = 0; round < rounds; round++) {
    for (const [name, step] of steps) {
      const start = performance.now();
      await step(tab);
      await tab.settle();
      best[name] = Math.min(best[name] ?? Infinity, Math.round(performance.now() - start));
    }
  }
  return best;
}

// The long shelf is timed while its pictures are coming, and again once it has them all.
async function checkTimes(openTab) {
  const four = await timesOf(await openHellos(openTab, 4), steps);
  const tab = await openHellos(openTab, 200);
  const filling = await timesOf(tab, steps);
  await tab.waitFor(hasEveryPicture, 240);
  const full = await timesOf(tab, steps.filter(([name]) => name !== "reload"));
  await tab.send("Page.close");

  const rows = steps.map(([step]) => ({
    step,
    four: four[step],
    filling: filling[step],
    full: full[step] ?? filling[step],
  }));
  console.table(rows);
  const slow = rows.filter((it) => Math.max(it.filling, it.full) > 3 * it.four + 300);
  ok(slow.length === 0, `a long shelf slows these: ${slow.map((it) => it.step).join(", ")}`);
}

// A card that's scrolled to gets its picture ahead of those that were scrolled past.
async function checkLastCard(openTab, { hasWorkers }) {
  const tab = await openHellos(openTab, 200);
  if (!hasWorkers) {
    await tab.send("Page.addScriptToEvaluateOnNewDocument", {
      source: `Worker = class extends Worker { constructor(_, options) { super("/gone.js", options) } }`,
    });
    await tab.reload();
  }

  for (const name of ["duplicate", "ask", "delete", "undo"]) {
    await new Map(steps).get(name)(tab);
    await tab.settle();
  }

  equal(await tab.run(() => document.querySelectorAll(".card-title").length), 201);
  await tab.run(() => {
    window.last = document.querySelector(`[aria-label="Open hello 200"]`);
    last.scrollIntoView();
  });
  await tab.waitFor(() => last.querySelector("svg") !== null);
  const card = await tab.run(() => ({
    count: last.querySelector(".card-count").textContent,
    paths: [...last.querySelectorAll("path")].map((path) => path.getAttribute("d")),
    waiting: document.querySelectorAll(".card-title:last-child").length,
  }));
  ok(card.waiting > 50, "the last card waited for the others");

  await tab.run(() => last.click());
  await tab.settle();
  const file = await downloadedText(tab, named("Export SVG"));
  equal(card.count, `${pointsIn(file)} pts`);
  deepEqual(card.paths, [...file.matchAll(/ d="(.*?)"/g)].map((match) => match[1]));
  await tab.send("Page.close");
}

await withChromium(async (openTab) => {
  await checkTimes(openTab);
  for (const hasWorkers of [true, false]) await checkLastCard(openTab, { hasWorkers });
});
