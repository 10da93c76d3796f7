#!/usr/bin/env node
// Tries the built page's set with 200 samples, and prints its times in milliseconds. With
// --all it takes over a minute, so slow/long_set.sh runs that.
import { deepEqual, equal, match, ok } from "node:assert/strict";
import { withChromium } from "./support/chromium.mjs";
import { clickByScript, enterByScript, fromSelectedKnot, mouse, named } from "./support/input.mjs";
import { downloadedSet, hasEveryPicture, isOff, pointsIn, savedShelf, textOf } from "./support/reading.mjs";
import { openHellos } from "./support/shelves.mjs";

const thickenAll = ".set-jobs > button:nth-child(1)";
const fit = ".set-jobs > button:nth-child(2)";
const download = ".set-download button";
const undo = `.set-list [aria-label="Undo"]`;
const [xHeight, budget] = [1, 2].map((at) => `.set-settings label:nth-child(${at}) input`);

const samplesOf = async (tab) => (await savedShelf(tab)).samples;

// These run in the page.
const isIdle = () =>
  !document.querySelector("#set-obstacles").textContent.includes("still coming") &&
  !document.querySelector("progress");
const isUnderWay = () => document.querySelector("progress")?.value > 0;

function watchFrames() {
  window.longestFrame = 0;
  let last = performance.now();
  requestAnimationFrame(function frame() {
    const now = performance.now();
    [longestFrame, last] = [Math.max(longestFrame, now - last), now];
    requestAnimationFrame(frame);
  });
}

const times = {};

// Times a step until the page answers, and until its work is done. `meanwhile` comes between them.
async function timed(tab, name, step, meanwhile = () => {}) {
  await tab.run(() => (longestFrame = 0));
  const start = performance.now();
  await step();
  await tab.settle();
  const answers = Math.round(performance.now() - start);
  await meanwhile();
  await tab.waitFor(isIdle, 240);
  await tab.settle();
  const done = Math.round(performance.now() - start);
  times[name] = { answers, done, "longest frame": Math.round(await tab.run(() => longestFrame)) };
}

async function checkCancel(tab, atFirst) {
  await clickByScript(tab, fit);
  await tab.waitFor(isUnderWay);
  await timed(tab, "cancel", () => clickByScript(tab, ".set-status button"));
  match(await textOf(tab, "#set-report"), /stopped, and changed nothing: you canceled it/);
  deepEqual(await samplesOf(tab), atFirst);
  ok(await isOff(tab, undo));
}

// Returns the samples with the knot moved.
async function checkSecondTab(tab, atFirst) {
  const second = await tab.openSecond();
  await second.waitFor(() => document.querySelector(".knot.selected") !== null);
  await fromSelectedKnot(second, mouse.press);
  await fromSelectedKnot(second, mouse.move, 5);
  await clickByScript(tab, fit);
  await tab.waitFor(isUnderWay);
  await fromSelectedKnot(second, mouse.lift);
  await tab.waitFor(isIdle);
  await second.send("Page.close");

  match(await textOf(tab, "#set-report"), /stopped, and changed nothing: a sample or a setting/);
  const moved = await samplesOf(tab);
  ok(moved[0].strokes[0].knots[1].x > atFirst[0].strokes[0].knots[1].x, "the knot stays moved");
  deepEqual(moved.slice(1), atFirst.slice(1));
  equal(moved[0].fit.tolerance, 25);
  return moved;
}

async function checkFile(tab) {
  const file = await downloadedSet(tab);
  ok(Buffer.byteLength(file) <= 300_000);
  equal(new Set(file.match(/ id=".*?"/g)).size, 200);

  await tab.waitFor(hasEveryPicture, 240);
  const counts = await tab.run(() =>
    [...document.querySelectorAll(".card-count")].map((it) => parseInt(it.textContent)),
  );
  deepEqual(counts, file.split("\n").slice(1, -2).map(pointsIn));
}

async function checkFit(tab) {
  // Opening a sample saves the shelf.
  await clickByScript(tab, named("Open hello 1"));
  const atFirst = await samplesOf(tab);
  await timed(tab, "open the list", () => clickByScript(tab, named("Export set")), async () => {
    ok(await isOff(tab, download));
    match(await textOf(tab, "#set-obstacles"), /still coming/);
  });
  ok(!(await isOff(tab, download)));

  await enterByScript(tab, budget, "300000");
  await checkCancel(tab, atFirst);
  const moved = await checkSecondTab(tab, atFirst);
  await timed(tab, "fit", () => clickByScript(tab, fit));
  equal(await textOf(tab, "#set-report"), "Fit changed 200 samples.");
  await checkFile(tab);
  await timed(tab, "undo", () => clickByScript(tab, undo));
  deepEqual(await samplesOf(tab), moved);
  await timed(tab, "untick", () => clickByScript(tab, ".set-name input"));
  await clickByScript(tab, undo);
}

// A new x-height leaves Fit nothing that it has measured before.
async function checkLongestJobs(tab) {
  await tab.waitFor(hasEveryPicture, 240);
  await timed(tab, "x-height", () => enterByScript(tab, xHeight, "9"));
  await enterByScript(tab, budget, "1");
  await timed(tab, "fit, through every step", () => clickByScript(tab, fit));
  match(await textOf(tab, "#set-report"), /No step fits/);
  await timed(tab, "thicken all", () => clickByScript(tab, thickenAll));
  equal(await textOf(tab, "#set-report"), "Thickened 200 samples.");
  ok(await isOff(tab, thickenAll));
}

await withChromium(async (openTab) => {
  const tab = await openHellos(openTab, 200);
  await tab.run(watchFrames);
  await checkFit(tab);
  if (process.argv.includes("--all")) await checkLongestJobs(tab);
  console.table(times);

  // Any of the jobs would hold the page up for many seconds, if it did the work itself.
  for (const [name, time] of Object.entries(times)) {
    ok(Math.max(time.answers, time["longest frame"]) < 2000, `the page froze at "${name}"`);
  }
});
