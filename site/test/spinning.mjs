#!/usr/bin/env node
// Times the built page with strokes whose nib turns far between close knots.
import { equal, ok } from "node:assert/strict";
import { withChromium } from "./chromium.mjs";
import { named, pressKeys, savedShelf } from "./hands.mjs";
import { downloadedText } from "./shelves.mjs";

const mostMilliseconds = 2000;

// Each row is a knot's x, y, angle and pressure.
const strokeOf = (shape, width, thickness, rows) => ({
  nib: { shape, width, thickness },
  knots: rows.map(([x, y, angle, pressure]) => ({ x, y, angle, pressure })),
});

const twoKnots = [[400, 300, 0, 100], [402, 300, 90, 100]];

// Each has the width and height of its file.
const strokes = {
  "two knots": [strokeOf("oval", 40, 40, twoKnots), 42, 40],
  "four knots": [strokeOf("oval", 40, 40, [...twoKnots, [400, 302, 0, 100], [402, 302, 90, 100]]), 42, 43],
  "a wide nib in a corner": [
    strokeOf("oval", 120, 40, [[1200, 700, 108, 45], [1200, 700, 46, 5], [1046, 700, -132, 5]]), 194.8, 52.8,
  ],
  "a narrow nib in a corner": [
    strokeOf("oval", 32, 40, [[1200, 700, -52, 166], [1200, 700, -146, 5], [1200, 525, 149, 5]]), 45.4, 219.3,
  ],
};

async function timeOf(step) {
  const start = performance.now();
  await step();
  return Math.round(performance.now() - start);
}

async function tryStroke(openTab, stroke, width, height) {
  const tab = await openTab({ library: JSON.stringify({ samples: [{ name: "spin", strokes: [stroke] }], open: 0 }) });
  const isShown = () => document.querySelector(".card-title")?.textContent === "spin";
  await tab.waitFor(isShown);
  await tab.settle();
  const opening = await tab.run(() => Math.round(performance.now()));
  ok(opening < mostMilliseconds, `it took ${opening} ms to open`);

  const file = await tab.run(downloadedText, named("Export SVG"));
  const [, fileWidth, fileHeight] = file.match(/width="(.*?)" height="(.*?)"/);
  ok(Math.abs(fileWidth - width) <= 1 && Math.abs(fileHeight - height) <= 1, `it's ${fileWidth} by ${fileHeight}`);
  equal(file.split("z").length - 1, 1, "the ink has a hole");
  equal(file.split(",").length - 1, await tab.run(() => +document.querySelector("#point-count").textContent));

  await tab.run(() => document.querySelector("#sheet").focus());
  const moving = await timeOf(() => pressKeys(tab, "ArrowLeft"));
  ok(moving < mostMilliseconds, `it took ${moving} ms to move a knot`);
  const { knots } = (await savedShelf(tab)).samples[0].strokes[0];
  equal(knots.filter((knot, at) => knot.x === stroke.knots[at].x - 1).length, 1);
  await tab.send("Page.close");
  return { opening, moving };
}

await withChromium(async (openTab) => {
  const times = {};
  for (const [name, row] of Object.entries(strokes)) {
    times[name] = await tryStroke(openTab, ...row).catch((error) => {
      throw new Error(`${name}: ${error.message}`);
    });
  }
  console.table(times);
});
