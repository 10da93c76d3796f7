#!/usr/bin/env node
// A finger changes a slider only by a tap, or a drag along it.
import { deepEqual, equal, notDeepEqual, ok } from "node:assert/strict";
import { clickByMouse, finger, focusOn, named, placeOn, pressKeys, touchAt } from "./support/input.mjs";
import { canUndoAndRedo, savedShelf, sliders, valueOf } from "./support/reading.mjs";
import { runTests } from "./support/runner.mjs";
import { openStarters } from "./support/shelves.mjs";

// All that a touch could change.
const work = async (tab) => [await sliders(tab), await savedShelf(tab), await canUndoAndRedo(tab)];

// The finger lands this far along the track, and goes through places that are measured from there.
async function touch(tab, label, across, path, end = "touchEnd") {
  await tab.run((it) => document.querySelector(it).scrollIntoView({ block: "center" }), named(label));
  await tab.settle();
  const { x, y } = await placeOn(tab, named(label), across);
  await finger.press(tab, { x, y });
  for (const [right, down] of path) await finger.move(tab, { x: x + right, y: y + down });

  // A finger that has come to rest doesn't fling the page.
  if (path.length > 0) await tab.run(() => new Promise((done) => setTimeout(done, 100)));
  await touchAt(tab, end);
  await tab.settle();
}

const strays = {
  "a swipe up": [[[0, -20], [0, -90]]],
  "a swipe down": [[[0, 20], [0, 60]]],
  "a slanted swipe": [[[-12, -20], [-60, -90]]],
  "a swipe that wobbles as it lands": [[[4, 0], [5, -30], [-20, -90]]],
  "a swipe that sets off sideways": [[[-24, 0], [-30, -40], [-30, -120]]],
  "a swipe that comes back": [[[0, -20], [0, -90], [0, 0]]],
  "a canceled tap": [[], "touchCancel"],
  "a canceled drag": [[[-20, 0], [-70, 0]], "touchCancel"],
};

// There's a step to undo and one to redo, so that losing either would show.
async function openPhone(open, key) {
  const tab = await open(390);
  await tab.send("Emulation.setTouchEmulationEnabled", { enabled: true });
  await pressKeys(tab, `c c ctrl+z ${key}`);
  return tab;
}

const tests = {
  async "a drag that's canceled leaves the label that she was typing"(open) {
    const tab = await openPhone(open, "s");
    await clickByMouse(tab, "#label");
    await pressKeys(tab, "h i");
    const typed = await savedShelf(tab);
    for (const [path, end] of Object.values(strays)) await touch(tab, "Width", 0.8, path, end);
    deepEqual(await savedShelf(tab), typed);
    equal(await valueOf(tab, "#label"), "hi");
  },

  async "two fingers on two sliders change neither if they're canceled"(open) {
    const tab = await openPhone(open, "s");
    const before = await work(tab);
    const places = [await placeOn(tab, named("Thickness")), await placeOn(tab, named("Width"))];
    const fingers = (right) => places.map(({ x, y }, id) => ({ x: x + right, y, id }));
    await finger.press(tab, fingers(0)[0]);
    await finger.move(tab, fingers(30)[0]);
    await touchAt(tab, "touchStart", fingers(30));
    await touchAt(tab, "touchMove", fingers(60));
    await touchAt(tab, "touchCancel");
    deepEqual(await work(tab), before);
  },
};

for (const [whose, key] of [["the sample's", "s"], ["the pen's", "d"]]) {
  tests[`no stray touch on any of ${whose} sliders changes anything`] = async (open) => {
    const tab = await openPhone(open, key);
    const before = await work(tab);
    for (const label of key === "s" ? Object.keys(before[0]) : ["Width", "Thickness", "Angle"]) {
      for (const [name, [path, end]] of Object.entries(strays)) {
        await touch(tab, label, 0.8, path, end);
        deepEqual(await work(tab), before, `${name} on ${label} changed something`);
      }
    }
  };
}

tests["a tap on any slider, a drag along it or a key after a swipe is one step"] = async (open) => {
  const tab = await openPhone(open, "s");
  const [values, shelf] = await work(tab);
  const ways = [
    (label) => touch(tab, label, 0.8, []),
    (label) => touch(tab, label, 0.8, [[3, 4]]),
    (label) => touch(tab, label, 0.5, [[20, 2], [90, 10], [30, 40]]),
    async (label) => {
      await touch(tab, label, 0.8, ...strays["a swipe up"]);
      await focusOn(tab, named(label));
      await pressKeys(tab, "ArrowRight");
    },
  ];
  for (const label of Object.keys(values)) {
    for (const way of ways) {
      await way(label);
      ok((await sliders(tab))[label] > values[label], `${label} didn't move`);
      notDeepEqual(await savedShelf(tab), shelf);
      await pressKeys(tab, "ctrl+z");
      deepEqual(await work(tab), [values, shelf, [true, true]]);
    }
  }
};

await runTests(tests, openStarters);
