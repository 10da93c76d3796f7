#!/usr/bin/env node
// Zooms and pans the sheet with the wheel. A page test can't turn that with Ctrl held.
import { deepEqual, equal, ok } from "node:assert/strict";
import { clickByMouse, named, placeOn, turnWheel } from "./support/input.mjs";
import { isOff, viewOf } from "./support/reading.mjs";
import { runTests } from "./support/runner.mjs";
import { openShelf } from "./support/shelves.mjs";

const bar = {
  nib: { shape: "flat", width: 40, thickness: 10 },
  knots: [{ x: 400, y: 200, angle: 0 }, { x: 400, y: 500, angle: 0 }],
};

const wholeSheet = [0, 0, 1];
const lowerKnot = (tab) => placeOn(tab, ".knot:not(.selected)");

const tests = {
  async "the wheel zooms about the mouse with Ctrl held, and pans only a sheet that's zoomed in"(open) {
    const tab = await open([{ name: "bar", strokes: [bar] }]);
    const place = await lowerKnot(tab);
    await turnWheel(tab, place, 100);
    deepEqual(await viewOf(tab), wholeSheet);

    await turnWheel(tab, place, -100, { withCtrl: true });
    const [[, top, zoom], { x, y }] = [await viewOf(tab), await lowerKnot(tab)];
    ok(zoom > 1, "it didn't zoom in");
    ok(Math.hypot(x - place.x, y - place.y) <= 1, "the knot left the mouse");

    await turnWheel(tab, place, -30);
    const [, pannedTop, pannedZoom] = await viewOf(tab);
    ok(pannedTop > top, "it didn't pan");
    equal(pannedZoom, zoom);
    ok(await isOff(tab, named("Undo")));

    await tab.reload();
    for (let clicks = 0; clicks < 3; clicks++) await clickByMouse(tab, named("Zoom in"));
    equal((await viewOf(tab))[2], 8);
    equal(await tab.run((it) => document.querySelector(it).ariaDisabled, named("Zoom in")), "true");
    await clickByMouse(tab, named("Show all"));
    deepEqual(await viewOf(tab), wholeSheet);
    ok(await isOff(tab, named("Undo")));
  },
};

await runTests(tests, openShelf);
