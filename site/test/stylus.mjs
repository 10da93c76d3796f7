#!/usr/bin/env node
// Draws on the built page with a stylus that Chromium simulates.
import { deepEqual, ok } from "node:assert/strict";
import { savedText, withChromium } from "./chromium.mjs";

// A blank sample, with the Draw tool chosen. Its pen is 32 pixels wide and 4 thick, at 35°.
async function blankSheet(openTab, width) {
  const tab = await openTab({ library: `{"samples":[{"name":"blank"}],"open":0}` }, width);
  await tab.waitFor(() => document.querySelector(".invitation") !== null);
  async function type(key) {
    await tab.send("Input.dispatchKeyEvent", { type: "keyDown", key });
    await tab.send("Input.dispatchKeyEvent", { type: "keyUp", key });
  }

  await type("d");
  await tab.waitFor(() => document.querySelector(".invitation").textContent.startsWith("Write"));

  const { a: scale, e: left, f: top } = await tab.run(() => {
    const { a, e, f } = document.querySelector("#sheet").getScreenCTM();
    return { a, e, f };
  });
  const onScreen = (x, y) => ({ x: left + x * scale, y: top + y * scale });
  const pointer = (pointerType, type) => (x, y, force) =>
    tab.send("Input.dispatchMouseEvent", {
      ...onScreen(x, y),
      type,
      force,
      pointerType,
      button: "left",
      buttons: type === "mouseReleased" ? 0 : 1,
    });
  const stylus = (type) => pointer("pen", type);

  return {
    type,
    reload: tab.reload,
    click: (selector) => tab.run((it) => document.querySelector(it).click(), selector),
    press: stylus("mousePressed"),
    move: stylus("mouseMoved"),
    release: (x, y) => stylus("mouseReleased")(x, y, 0),
    palm: (type, ...place) =>
      tab.send("Input.dispatchTouchEvent", {
        type,
        touchPoints: type === "touchEnd" ? [] : [onScreen(...place)],
      }),

    mouse: (type, x, y) => pointer("mouse", type)(x, y),
    fingers: (type, ...places) =>
      tab.send("Input.dispatchTouchEvent", {
        type,
        touchPoints: places.map(([x, y, id]) => ({ ...onScreen(x, y), id })),
      }),

    async zoom() {
      await tab.settle();
      return tab.run(() => document.querySelector("#sheet > g").getAttribute("transform"));
    },

    // The switch's label and whether it's on, or null if there's no switch.
    async fingerSwitch() {
      await tab.settle();
      return tab.run(() => {
        const input = document.querySelector("[role=switch]");
        return input && [input.labels[0].innerText, input.checked];
      });
    },

    // Lifts the stylus, and gives the x, y and pressure of each knot that's saved.
    async lift(x, y) {
      await stylus("mouseReleased")(x, y, 0);
      await tab.waitFor(savedText);
      const { samples } = JSON.parse(await tab.run(savedText));
      return samples[0].strokes.flatMap((it) => it.knots).map((it) => [it.x, it.y, it.pressure]);
    },

    // The x and y of each knot that's saved, stroke by stroke.
    async strokes() {
      await tab.settle();
      const { samples } = JSON.parse(await tab.run(savedText));
      return (samples[0].strokes ?? []).map(({ knots }) => knots.map((it) => [it.x, it.y]));
    },

    // All that the sheet draws, with its zoom and its selection, once the page has caught up.
    async picture() {
      await tab.settle();
      return tab.run(() => document.querySelector("#sheet").innerHTML);
    },

    async hasInk(places) {
      await tab.waitFor(() => document.querySelector("#sheet .ink") !== null);
      return tab.run((places) => {
        const ink = document.querySelector("#sheet .ink");
        return places.map(([x, y]) => ink.isPointInFill(new DOMPoint(x * 100, y * 100)));
      }, places);
    },
  };
}

const upright = [[400, 200], [400, 500]];

async function stylusStroke(sheet, [from, to]) {
  await sheet.press(...from, 0.5);
  await sheet.move(...to, 0.5);
  await sheet.release(...to);
}

async function swipe(sheet, [from, to]) {
  await sheet.palm("touchStart", ...from);
  await sheet.palm("touchMove", ...to);
  await sheet.palm("touchEnd");
}

const tests = {
  async "a stylus's pressure is saved, and sets the width of the ink"(sheet) {
    await sheet.press(400, 200, 0.25);
    await sheet.move(400, 350, 1);
    await sheet.move(400, 500, 0.1);
    deepEqual(await sheet.lift(400, 500), [[400, 200, 50], [400, 350, 200], [400, 500, 20]]);

    // At its widest, the nib reaches 32 cos 35° + 2 sin 35° to each side, which is 27.4 pixels.
    const places = [[426, 333], [429, 333], [405, 197], [410, 197]];
    deepEqual(await sheet.hasInk(places), [true, false, true, false]);
  },

  async "a stylus that's pressed harder without moving makes a larger dot"(sheet) {
    await sheet.press(400, 200, 0.1);
    await sheet.move(400, 200, 0.75);
    await sheet.move(400, 200, 0.2);
    deepEqual(await sheet.lift(400, 200), [[400, 200, 150]]);
  },

  async "a palm that lands, slides and lifts doesn't disturb the stylus"(sheet) {
    await sheet.press(400, 200, 0.25);
    await sheet.palm("touchStart", 800, 500);
    await sheet.palm("touchMove", 850, 550);
    await sheet.move(400, 350, 0.25);
    await sheet.palm("touchEnd");
    await sheet.move(400, 500, 0.25);
    deepEqual(await sheet.lift(400, 500), [[400, 200, 50], [400, 500, 50]]);
  },

  async "nor does a palm that was resting before the stylus landed"(sheet) {
    await sheet.palm("touchStart", 800, 500);
    await sheet.press(400, 200, 0.25);
    await sheet.palm("touchMove", 850, 550);
    await sheet.move(400, 500, 0.25);
    deepEqual(await sheet.lift(400, 500), [[400, 200, 50], [400, 500, 50]]);
  },

  async "a palm doesn't zoom the sheet while the stylus is on bare paper"(sheet) {
    await sheet.type("s");
    const before = await sheet.picture();
    await sheet.press(400, 200, 0.5);
    await sheet.palm("touchStart", 500, 300);
    await sheet.palm("touchMove", 600, 400);
    ok((await sheet.picture()) === before, "the sheet moved");
  },

  async "a palm that rests between strokes neither draws nor drags"(sheet) {
    await stylusStroke(sheet, upright);
    await swipe(sheet, [[800, 500], [850, 550]]);
    deepEqual(await sheet.strokes(), [upright]);
    await sheet.type("s");
    await swipe(sheet, [[400, 500], [450, 550]]);
    deepEqual(await sheet.strokes(), [upright]);
    await sheet.click(`[aria-label="Undo"]`);
    deepEqual(await sheet.strokes(), []);
  },

  async "two fingers still pinch and pan, but not the one that's left"(sheet) {
    await stylusStroke(sheet, upright);
    await sheet.fingers("touchStart", [500, 350, 1], [700, 350, 2]);
    await sheet.fingers("touchMove", [450, 350, 1], [850, 350, 2]);
    const zoom = await sheet.zoom();
    deepEqual(zoom.match(/-?[\d.]+/g).map(Math.round), [-550, -350, 2]);
    await sheet.fingers("touchEnd", [850, 350, 2]);
    await sheet.fingers("touchMove", [600, 500, 1]);
    await sheet.fingers("touchEnd");
    deepEqual([await sheet.zoom(), await sheet.strokes()], [zoom, [upright]]);
  },

  async "two fingers don't pinch while the stylus is down, whichever landed first"(sheet, anotherSheet) {
    for (const [it, landsFirst] of [[sheet, true], [await anotherSheet(), false]]) {
      await stylusStroke(it, upright);
      const zoom = await it.zoom();
      if (!landsFirst) await it.press(600, 200, 0.5);
      await it.fingers("touchStart", [800, 500, 1], [900, 500, 2]);
      if (landsFirst) await it.press(600, 200, 0.5);
      await it.fingers("touchMove", [700, 500, 1], [1000, 500, 2]);
      deepEqual(await it.zoom(), zoom);
    }
  },

  async "a resting palm doesn't disturb the mouse"(sheet) {
    await stylusStroke(sheet, upright);
    await sheet.fingers("touchStart", [800, 500, 1]);
    await sheet.mouse("mousePressed", 600, 200);
    await sheet.fingers("touchStart", [800, 500, 1], [900, 500, 2]);
    await sheet.mouse("mouseMoved", 700, 400);
    await sheet.fingers("touchEnd");
    await sheet.mouse("mouseReleased", 700, 400);
    deepEqual(await sheet.strokes(), [upright, [[600, 200], [700, 400]]]);
  },

  async "the switch comes with the stylus, lets a finger edit, and goes at a reload"(sheet) {
    const line = [[800, 500], [850, 550]];
    deepEqual(await sheet.fingerSwitch(), null);
    await stylusStroke(sheet, upright);
    deepEqual(await sheet.fingerSwitch(), ["Edit with a finger", false]);
    await sheet.click("[role=switch]");
    await stylusStroke(sheet, upright);
    deepEqual(await sheet.fingerSwitch(), ["Edit with a finger", true]);
    await swipe(sheet, line);
    deepEqual(await sheet.strokes(), [upright, upright, line]);
    await sheet.click("[role=switch]");
    await sheet.reload();
    deepEqual(await sheet.fingerSwitch(), null);
    await sheet.type("d");
    await swipe(sheet, line);
    deepEqual(await sheet.strokes(), [upright, upright, line, line]);
  },

  async "turning the switch off drops what a palm has begun"(sheet) {
    await stylusStroke(sheet, upright);
    await sheet.click("[role=switch]");
    const before = await sheet.picture();
    await sheet.palm("touchStart", 800, 500);
    await sheet.palm("touchMove", 850, 550);
    ok((await sheet.picture()) !== before, "the palm didn't begin a stroke");
    await sheet.click("[role=switch]");
    await sheet.palm("touchEnd");
    ok((await sheet.picture()) === before, "the stroke is still there");
  },

  async "the switch doesn't move the sheet under the first stroke"(_, anotherSheet) {
    for (const width of [390, 820, 1024, 1215, 1216, 1375, 1376]) {
      const sheet = await anotherSheet(width);
      await sheet.press(400, 200, 0.5);
      ok(await sheet.fingerSwitch(), "there's no switch");
      await sheet.move(400, 500, 0.5);
      await sheet.release(400, 500);
      deepEqual(await sheet.strokes(), [upright]);
    }
  },
};

// All that a stylus can do to an upright stroke from (400, 200) to (400, 500): the key that chooses
// the tool, and where the stylus lands and lifts.
const gestures = {
  draws: ["d", [600, 200], [700, 400]],
  "drags a knot": ["s", [400, 500], [500, 450]],
  "pulls the spine": ["s", [400, 350], [500, 350]],
  "moves the stroke": ["s", [410, 350], [510, 400]],
  "drags the paper": ["s", [600, 200], [700, 250]],
  "taps the paper": ["s", [600, 200], [600, 200]],
};

// The palm lands before the step that has this number, if there is one.
async function pictureAfter(sheet, [tool, from, to], palmAt) {
  await stylusStroke(sheet, upright);
  await sheet.type(tool);
  const steps = [() => sheet.press(...from, 0.5), () => sheet.move(...to, 0.5)];
  for (const [at, step] of steps.entries()) {
    if (at === palmAt) await sheet.palm("touchStart", 800, 500);
    await step();
    if (at >= palmAt) await sheet.palm("touchMove", 850 + 50 * at, 550);
  }

  await sheet.release(...to);
  if (palmAt !== undefined) await sheet.palm("touchEnd");
  return sheet.picture();
}

for (const [name, gesture] of Object.entries(gestures)) {
  tests[`a palm makes no difference while the stylus ${name}`] = async (sheet, anotherSheet) => {
    const alone = await pictureAfter(sheet, gesture);
    for (const palmAt of [0, 1]) {
      const picture = await pictureAfter(await anotherSheet(), gesture, palmAt);
      ok(picture === alone, `it did when it landed before step ${palmAt}`);
    }
  };
}

// Each gesture is tried with the stroke selected, and then with nothing. The sheet is zoomed in, so
// that there's somewhere to pan.
for (const [name, [tool, ...line]] of Object.entries(gestures)) {
  tests[`after a stylus, no touch ${name}`] = async (sheet) => {
    await stylusStroke(sheet, upright);
    await sheet.click(`[aria-label="Zoom in"]`);
    for (const key of [tool, "Escape"]) {
      await sheet.type(key);
      const before = await sheet.picture();
      await swipe(sheet, line.map(([x, y]) => [2 * x - 600, 2 * y - 350]));
      ok((await sheet.picture()) === before, `it changed the sheet after the key ${key}`);
    }
  };
}

await withChromium(async (openTab) => {
  const newSheet = (width) => blankSheet(openTab, width);
  for (const [title, test] of Object.entries(tests)) {
    await test(await newSheet(), newSheet).catch((error) => {
      console.error(`failed: ${title}\n${error.message}`);
      process.exitCode = 1;
    });
  }
});
