#!/usr/bin/env node
// Draws on the built page with a stylus that Chromium simulates.
import { deepEqual, ok } from "node:assert/strict";
import { clickByScript, finger, mouse, named, pressKeys, stylus, touchAt } from "./support/input.mjs";
import { savedShelf, savedText, viewOf } from "./support/reading.mjs";
import { runTests } from "./support/runner.mjs";
import { openShelf } from "./support/shelves.mjs";

// A blank sample, with the Draw tool chosen. Its pen is 32 pixels wide and 4 thick, at 35°.
async function blankSheet(openTab, width) {
  const tab = await openShelf(openTab, [{ name: "blank" }], width);
  await pressKeys(tab, "d");
  await tab.waitFor(() => document.querySelector(".invitation").textContent.startsWith("Write"));

  const { a: scale, e: left, f: top } = await tab.run(() => {
    const { a, e, f } = document.querySelector("#sheet").getScreenCTM();
    return { a, e, f };
  });
  const onScreen = (x, y) => ({ x: left + x * scale, y: top + y * scale });

  // A pointer whose places are the sheet's.
  function onSheet(pointer) {
    const at = (send) => (x, y, force) => send(tab, onScreen(x, y), { force });
    return { press: at(pointer.press), move: at(pointer.move), lift: at(pointer.lift) };
  }

  return {
    tab,
    stylus: onSheet(stylus),
    mouse: onSheet(mouse),
    palm: onSheet(finger),

    // Each place is an x, a y and its finger's number.
    fingers: (type, ...places) => touchAt(tab, type, places.map(([x, y, id]) => ({ ...onScreen(x, y), id }))),

    // The switch's label and whether it's on, or null if there's no switch.
    async fingerSwitch() {
      await tab.settle();
      return tab.run(() => {
        const input = document.querySelector("[role=switch]");
        return input && [input.labels[0].innerText, input.checked];
      });
    },

    // The x, y and pressure of each knot, once a stroke has been saved.
    async knots() {
      await tab.waitFor(savedText);
      const { samples } = await savedShelf(tab);
      return samples[0].strokes.flatMap((it) => it.knots).map((it) => [it.x, it.y, it.pressure]);
    },

    // The x and y of each knot that's saved, stroke by stroke.
    async strokes() {
      await tab.settle();
      const { samples } = await savedShelf(tab);
      return (samples[0].strokes ?? []).map(({ knots }) => knots.map((it) => [it.x, it.y]));
    },

    // All that the sheet draws, with its zoom and its selection, once the page has caught up.
    async picture() {
      await tab.settle();
      return tab.run(() => document.querySelector("#sheet").innerHTML);
    },

    async hasInk(places) {
      await tab.waitFor(() => document.querySelector("#sheet .ink") !== null);
      return tab.run((places) => {
        const ink = document.querySelector("#sheet .ink");
        return places.map(([x, y]) => ink.isPointInFill(new DOMPoint(x * 100, y * 100)));
      }, places);
    },
  };
}

const upright = [[400, 200], [400, 500]];

async function stylusStroke(sheet, [from, to]) {
  await sheet.stylus.press(...from, 0.5);
  await sheet.stylus.move(...to, 0.5);
  await sheet.stylus.lift(...to);
}

async function swipe(sheet, [from, to]) {
  await sheet.palm.press(...from);
  await sheet.palm.move(...to);
  await sheet.palm.lift();
}

const tests = {
  async "a stylus's pressure is saved, and sets the width of the ink"(open) {
    const sheet = await open();
    await sheet.stylus.press(400, 200, 0.25);
    await sheet.stylus.move(400, 350, 1);
    await sheet.stylus.move(400, 500, 0.1);
    await sheet.stylus.lift(400, 500);
    deepEqual(await sheet.knots(), [[400, 200, 50], [400, 350, 200], [400, 500, 20]]);

    // At its widest, the nib reaches 32 cos 35° + 2 sin 35° to each side, which is 27.4 pixels.
    const places = [[426, 333], [429, 333], [405, 197], [410, 197]];
    deepEqual(await sheet.hasInk(places), [true, false, true, false]);
  },

  async "a stylus that's pressed harder without moving makes a larger dot"(open) {
    const sheet = await open();
    await sheet.stylus.press(400, 200, 0.1);
    await sheet.stylus.move(400, 200, 0.75);
    await sheet.stylus.move(400, 200, 0.2);
    await sheet.stylus.lift(400, 200);
    deepEqual(await sheet.knots(), [[400, 200, 150]]);
  },

  async "a palm that lands, slides and lifts doesn't disturb the stylus"(open) {
    const sheet = await open();
    await sheet.stylus.press(400, 200, 0.25);
    await sheet.palm.press(800, 500);
    await sheet.palm.move(850, 550);
    await sheet.stylus.move(400, 350, 0.25);
    await sheet.palm.lift();
    await sheet.stylus.move(400, 500, 0.25);
    await sheet.stylus.lift(400, 500);
    deepEqual(await sheet.knots(), [[400, 200, 50], [400, 500, 50]]);
  },

  async "nor does a palm that was resting before the stylus landed"(open) {
    const sheet = await open();
    await sheet.palm.press(800, 500);
    await sheet.stylus.press(400, 200, 0.25);
    await sheet.palm.move(850, 550);
    await sheet.stylus.move(400, 500, 0.25);
    await sheet.stylus.lift(400, 500);
    deepEqual(await sheet.knots(), [[400, 200, 50], [400, 500, 50]]);
  },

  async "a palm doesn't zoom the sheet while the stylus is on bare paper"(open) {
    const sheet = await open();
    await pressKeys(sheet.tab, "s");
    const before = await sheet.picture();
    await sheet.stylus.press(400, 200, 0.5);
    await sheet.palm.press(500, 300);
    await sheet.palm.move(600, 400);
    ok((await sheet.picture()) === before, "the sheet moved");
  },

  async "a palm that rests between strokes neither draws nor drags"(open) {
    const sheet = await open();
    await stylusStroke(sheet, upright);
    await swipe(sheet, [[800, 500], [850, 550]]);
    deepEqual(await sheet.strokes(), [upright]);
    await pressKeys(sheet.tab, "s");
    await swipe(sheet, [[400, 500], [450, 550]]);
    deepEqual(await sheet.strokes(), [upright]);
    await clickByScript(sheet.tab, named("Undo"));
    deepEqual(await sheet.strokes(), []);
  },

  async "two fingers still pinch and pan, but not the one that's left"(open) {
    const sheet = await open();
    await stylusStroke(sheet, upright);
    await sheet.fingers("touchStart", [500, 350, 1], [700, 350, 2]);
    await sheet.fingers("touchMove", [450, 350, 1], [850, 350, 2]);
    const zoom = await viewOf(sheet.tab);
    deepEqual(zoom.map(Math.round), [-550, -350, 2]);
    await sheet.fingers("touchEnd", [850, 350, 2]);
    await sheet.fingers("touchMove", [600, 500, 1]);
    await sheet.fingers("touchEnd");
    deepEqual([await viewOf(sheet.tab), await sheet.strokes()], [zoom, [upright]]);
  },

  async "two fingers don't pinch while the stylus is down, whichever landed first"(open) {
    for (const landsFirst of [true, false]) {
      const sheet = await open();
      await stylusStroke(sheet, upright);
      const zoom = await viewOf(sheet.tab);
      if (!landsFirst) await sheet.stylus.press(600, 200, 0.5);
      await sheet.fingers("touchStart", [800, 500, 1], [900, 500, 2]);
      if (landsFirst) await sheet.stylus.press(600, 200, 0.5);
      await sheet.fingers("touchMove", [700, 500, 1], [1000, 500, 2]);
      deepEqual(await viewOf(sheet.tab), zoom);
    }
  },

  async "a resting palm doesn't disturb the mouse"(open) {
    const sheet = await open();
    await stylusStroke(sheet, upright);
    await sheet.fingers("touchStart", [800, 500, 1]);
    await sheet.mouse.press(600, 200);
    await sheet.fingers("touchStart", [800, 500, 1], [900, 500, 2]);
    await sheet.mouse.move(700, 400);
    await sheet.fingers("touchEnd");
    await sheet.mouse.lift(700, 400);
    deepEqual(await sheet.strokes(), [upright, [[600, 200], [700, 400]]]);
  },

  async "the switch comes with the stylus, lets a finger edit, and goes at a reload"(open) {
    const sheet = await open();
    const line = [[800, 500], [850, 550]];
    deepEqual(await sheet.fingerSwitch(), null);
    await stylusStroke(sheet, upright);
    deepEqual(await sheet.fingerSwitch(), ["Edit with a finger", false]);
    await clickByScript(sheet.tab, "[role=switch]");
    await stylusStroke(sheet, upright);
    deepEqual(await sheet.fingerSwitch(), ["Edit with a finger", true]);
    await swipe(sheet, line);
    deepEqual(await sheet.strokes(), [upright, upright, line]);
    await clickByScript(sheet.tab, "[role=switch]");
    await sheet.tab.reload();
    deepEqual(await sheet.fingerSwitch(), null);
    await pressKeys(sheet.tab, "d");
    await swipe(sheet, line);
    deepEqual(await sheet.strokes(), [upright, upright, line, line]);
  },

  async "turning the switch off drops what a palm has begun"(open) {
    const sheet = await open();
    await stylusStroke(sheet, upright);
    await clickByScript(sheet.tab, "[role=switch]");
    const before = await sheet.picture();
    await sheet.palm.press(800, 500);
    await sheet.palm.move(850, 550);
    ok((await sheet.picture()) !== before, "the palm didn't begin a stroke");
    await clickByScript(sheet.tab, "[role=switch]");
    await sheet.palm.lift();
    ok((await sheet.picture()) === before, "the stroke is still there");
  },

  async "the switch doesn't move the sheet under the first stroke"(open) {
    for (const width of [390, 820, 1024, 1215, 1216, 1375, 1376]) {
      const sheet = await open(width);
      await sheet.stylus.press(400, 200, 0.5);
      ok(await sheet.fingerSwitch(), "there's no switch");
      await sheet.stylus.move(400, 500, 0.5);
      await sheet.stylus.lift(400, 500);
      deepEqual(await sheet.strokes(), [upright]);
    }
  },
};

// All that a stylus can do to an upright stroke from (400, 200) to (400, 500): the key that chooses
// the tool, and where the stylus lands and lifts.
const gestures = {
  draws: ["d", [600, 200], [700, 400]],
  "drags a knot": ["s", [400, 500], [500, 450]],
  "pulls the spine": ["s", [400, 350], [500, 350]],
  "moves the stroke": ["s", [410, 350], [510, 400]],
  "drags the paper": ["s", [600, 200], [700, 250]],
  "taps the paper": ["s", [600, 200], [600, 200]],
};

// The palm lands before the step that has this number, if there is one.
async function pictureAfter(sheet, [tool, from, to], palmAt) {
  await stylusStroke(sheet, upright);
  await pressKeys(sheet.tab, tool);
  const steps = [() => sheet.stylus.press(...from, 0.5), () => sheet.stylus.move(...to, 0.5)];
  for (const [at, step] of steps.entries()) {
    if (at === palmAt) await sheet.palm.press(800, 500);
    await step();
    if (at >= palmAt) await sheet.palm.move(850 + 50 * at, 550);
  }

  await sheet.stylus.lift(...to);
  if (palmAt !== undefined) await sheet.palm.lift();
  return sheet.picture();
}

for (const [name, gesture] of Object.entries(gestures)) {
  tests[`a palm makes no difference while the stylus ${name}`] = async (open) => {
    const alone = await pictureAfter(await open(), gesture);
    for (const palmAt of [0, 1]) {
      const picture = await pictureAfter(await open(), gesture, palmAt);
      ok(picture === alone, `it did when it landed before step ${palmAt}`);
    }
  };
}

// Each gesture is tried with the stroke selected, and then with nothing. The sheet is zoomed in, so
// that there's somewhere to pan.
for (const [name, [tool, ...line]] of Object.entries(gestures)) {
  tests[`after a stylus, no touch ${name}`] = async (open) => {
    const sheet = await open();
    await stylusStroke(sheet, upright);
    await clickByScript(sheet.tab, named("Zoom in"));
    for (const key of [tool, "Escape"]) {
      await pressKeys(sheet.tab, key);
      const before = await sheet.picture();
      await swipe(sheet, line.map(([x, y]) => [2 * x - 600, 2 * y - 350]));
      ok((await sheet.picture()) === before, `it changed the sheet after the key ${key}`);
    }
  };
}

await runTests(tests, blankSheet);
