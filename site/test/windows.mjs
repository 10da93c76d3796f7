#!/usr/bin/env node
// In any window from 320 by 320 up, the whole sheet can be seen, and every control reached.
import { deepEqual } from "node:assert/strict";
import { clickByMouse, hoverAt, named, placeOn, pressKeys, stylus } from "./support/input.mjs";
import { runTests, seeded } from "./support/runner.mjs";
import { openStarters } from "./support/shelves.mjs";

// This runs in the page, and lists what's wrong with it.
function faults() {
  const found = [];
  const [page, dialog] = [document.documentElement, document.querySelector("dialog")];
  if (page.scrollWidth > page.clientWidth) found.push("it scrolls sideways");

  const sheet = document.querySelector(".sheet");
  sheet.ownerSVGElement.scrollIntoView({ block: "nearest" });
  const { left, right, top, bottom, width } = sheet.getBoundingClientRect();
  if (width < 300) found.push(`the sheet is ${width} px wide`);
  if (left < -1 || top < -1 || right > innerWidth + 1 || bottom > innerHeight + 1) {
    found.push("the sheet can't all be seen");
  }

  // The focus brings each into view, from above and then from below.
  const controls = [...(dialog ?? page).querySelectorAll("button:enabled, input")];
  for (const control of [...controls, ...controls.toReversed()]) {
    control.focus();
    control.scrollIntoView({ block: "nearest", inline: "nearest" });
    const box = control.getBoundingClientRect();
    const hit = document.elementFromPoint(box.x + box.width / 2, box.y + box.height / 2);
    if (!control.contains(hit)) found.push(`${control.ariaLabel ?? control.textContent} is out of reach`);
  }

  // A script can scroll a box that she can't. Behind a dialog, the page is meant to be still.
  for (const box of document.querySelectorAll(dialog ? "dialog, dialog *" : "*")) {
    const isShut = getComputedStyle(box).overflowY === "hidden";
    if (isShut && box.scrollTop > 0) found.push(`${box.tagName} hides what's in it`);
  }
  return found;
}

// Each side of the widths at which the layout changes, and some drawn sizes.
const below = seeded(1);
const windows = [
  ...[320, 520, 521, 820, 821, 1204, 1400].flatMap((width) => [320, 390, 480].map((height) => [width, height])),
  ...Array.from({ length: 12 }, () => [320 + below(1200), 320 + below(600)]),
];

async function addNoticeAndSwitch(tab) {
  await tab.run(() => (localStorage.library = "junk"));
  await tab.reload();
  await tab.waitFor(() => document.querySelector(".unreadable") !== null);
  const place = await placeOn(tab, ".sheet", 0.1);
  await stylus.press(tab, place);
  await stylus.lift(tab, place);
  await pressKeys(tab, "n");
}

const screens = {
  "the studio": () => {},
  "the studio with a notice and the finger's switch": addNoticeAndSwitch,
  "the set": (tab) => clickByMouse(tab, named("Export set")),
  "Help": (tab) => clickByMouse(tab, named("Help")),
  "the question": (tab) => clickByMouse(tab, named("Delete sample")),
};

const tests = {};
for (const [name, show] of Object.entries(screens)) {
  for (const isTouch of [false, true]) {
    tests[`${name} fits any window, ${isTouch ? "on a touch screen" : "with a mouse"}`] = async (open) => {
      const tab = await open();
      await show(tab);
      await hoverAt(tab, { x: 0, y: 0 });
      await tab.send("Emulation.setTouchEmulationEnabled", { enabled: isTouch });
      const found = [];
      for (const [width, height] of windows) {
        const screen = { width, height, deviceScaleFactor: 1, mobile: isTouch };
        await tab.send("Emulation.setDeviceMetricsOverride", screen);
        await tab.settle();
        found.push(...new Set((await tab.run(faults)).map((it) => `${width} by ${height}: ${it}`)));
      }
      deepEqual(found, []);
    };
  }
}

await runTests(tests, openStarters);
