#!/usr/bin/env node
// Tries the built page's set with 200 samples, and prints its times in milliseconds. With
// --all it takes over a minute, so slow/long_set.sh runs that.
import { deepEqual, equal, match, ok } from "node:assert/strict";
import { savedText, withChromium } from "./chromium.mjs";
import {
  click, downloadedText, hasEveryPicture, mouse, openShelf, starterHello,
} from "./shelves.mjs";

const thickenAll = ".set-jobs > button:nth-child(1)";
const fit = ".set-jobs > button:nth-child(2)";
const download = ".set-download button";
const undo = `.set-list [aria-label="Undo"]`;
const [xHeight, budget] = [0, 1];

const textOf = (tab, selector) => tab.run((it) => document.querySelector(it).textContent, selector);
const isOff = (tab, selector) => tab.run((it) => document.querySelector(it).disabled, selector);
const samplesOf = async (tab) => JSON.parse(await tab.run(savedText)).samples;

// These run in the page.
const isIdle = () =>
  !document.querySelector("#set-obstacles").textContent.includes("still coming") &&
  !document.querySelector("progress");
const isUnderWay = () => document.querySelector("progress")?.value > 0;

function watchFrames() {
  window.longestFrame = 0;
  let last = performance.now();
  requestAnimationFrame(function frame() {
    const now = performance.now();
    [longestFrame, last] = [Math.max(longestFrame, now - last), now];
    requestAnimationFrame(frame);
  });
}

const enter = (field, text) => (tab) =>
  tab.run((field, text) => {
    const input = document.querySelectorAll(".set-settings input")[field];
    input.value = text;
    for (const type of ["input", "change"]) input.dispatchEvent(new Event(type, { bubbles: true }));
  }, field, text);

const times = {};

// Times a step until the page answers, and until its work is done. `meanwhile` comes between them.
async function timed(tab, name, step, meanwhile = () => {}) {
  await tab.run(() => (longestFrame = 0));
  const start = performance.now();
  await step(tab);
  await tab.settle();
  const answers = Math.round(performance.now() - start);
  await meanwhile();
  await tab.waitFor(isIdle, 240);
  await tab.settle();
  const done = Math.round(performance.now() - start);
  times[name] = { answers, done, "longest frame": Math.round(await tab.run(() => longestFrame)) };
}

async function checkCancel(tab, atFirst) {
  await click(fit)(tab);
  await tab.waitFor(isUnderWay);
  await timed(tab, "cancel", click(".set-status button"));
  match(await textOf(tab, "#set-report"), /stopped, and changed nothing: you canceled it/);
  deepEqual(await samplesOf(tab), atFirst);
  ok(await isOff(tab, undo));
}

// Returns the samples with the knot moved.
async function checkSecondTab(tab, atFirst) {
  const second = await tab.openSecond();
  await second.waitFor(() => document.querySelector(".knot.selected") !== null);
  await mouse("mousePressed", 1)(second);
  await mouse("mouseMoved", 5)(second);
  await click(fit)(tab);
  await tab.waitFor(isUnderWay);
  await mouse("mouseReleased", 1)(second);
  await tab.waitFor(isIdle);
  await second.send("Page.close");

  match(await textOf(tab, "#set-report"), /stopped, and changed nothing: a sample or a setting/);
  const moved = await samplesOf(tab);
  ok(moved[0].strokes[0].knots[1].x > atFirst[0].strokes[0].knots[1].x, "the knot stays moved");
  deepEqual(moved.slice(1), atFirst.slice(1));
  equal(moved[0].fit.tolerance, 25);
  return moved;
}

async function checkFile(tab) {
  const file = await tab.run(downloadedText, download);
  const [points, bytes] = [file.split(",").length - 1, Buffer.byteLength(file)];
  const shown = `${points.toLocaleString("en")} points, ${bytes.toLocaleString("en")} bytes`;
  equal(await textOf(tab, "#set-total"), shown);
  ok(bytes <= 300_000);
  equal(new Set(file.match(/ id=".*?"/g)).size, 200);

  await tab.waitFor(hasEveryPicture, 240);
  const counts = await tab.run(() =>
    [...document.querySelectorAll(".card-count")].map((it) => parseInt(it.textContent)),
  );
  deepEqual(counts, file.split("\n").slice(1, -2).map((line) => line.split(",").length - 1));
}

async function checkFit(tab) {
  // Opening a sample saves the shelf.
  await click(`[aria-label="Open hello 1"]`)(tab);
  const atFirst = await samplesOf(tab);
  await timed(tab, "open the list", click(`[aria-label="Export set"]`), async () => {
    ok(await isOff(tab, download));
    match(await textOf(tab, "#set-obstacles"), /still coming/);
  });
  ok(!(await isOff(tab, download)));

  await enter(budget, "300000")(tab);
  await checkCancel(tab, atFirst);
  const moved = await checkSecondTab(tab, atFirst);
  await timed(tab, "fit", click(fit));
  equal(await textOf(tab, "#set-report"), "Fit changed 200 samples.");
  await checkFile(tab);
  await timed(tab, "undo", click(undo));
  deepEqual(await samplesOf(tab), moved);
  await timed(tab, "untick", click(".set-name input"));
  await click(undo)(tab);
}

// A new x-height leaves Fit nothing that it has measured before.
async function checkLongestJobs(tab) {
  await tab.waitFor(hasEveryPicture, 240);
  await timed(tab, "x-height", enter(xHeight, "9"));
  await enter(budget, "1")(tab);
  await timed(tab, "fit, through every step", click(fit));
  match(await textOf(tab, "#set-report"), /No step fits/);
  await timed(tab, "thicken all", click(thickenAll));
  equal(await textOf(tab, "#set-report"), "Thickened 200 samples.");
  ok(await isOff(tab, thickenAll));
}

await withChromium(async (openTab) => {
  const tab = await openShelf(openTab, await starterHello(openTab), 200);
  await tab.run(watchFrames);
  await checkFit(tab);
  if (process.argv.includes("--all")) await checkLongestJobs(tab);
  console.table(times);

  // Any of the jobs would hold the page up for many seconds, if it did the work itself.
  for (const [name, time] of Object.entries(times)) {
    ok(Math.max(time.answers, time["longest frame"]) < 2000, `the page froze at "${name}"`);
  }
});
