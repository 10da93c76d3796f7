#!/usr/bin/env node
// Times the built page with strokes whose nib turns far between close knots.
import { equal, ok } from "node:assert/strict";
import { withChromium } from "./support/chromium.mjs";
import { focusOn, named, pressKeys } from "./support/input.mjs";
import { downloadedText, pointsIn, savedShelf, textOf } from "./support/reading.mjs";
import { seeded } from "./support/runner.mjs";
import { hasCards } from "./support/shelves.mjs";

const mostMilliseconds = 2000;

// Each row is a knot's x, y, angle and pressure.
const strokeOf = (shape, width, thickness, rows) => ({
  nib: { shape, width, thickness },
  knots: rows.map(([x, y, angle, pressure]) => ({ x, y, angle, pressure })),
});

const twoKnots = [[400, 300, 0, 100], [402, 300, 90, 100]];

// These four have the width and height of their files.
const strokes = {
  "two knots": [strokeOf("oval", 40, 40, twoKnots), [42, 40]],
  "four knots": [strokeOf("oval", 40, 40, [...twoKnots, [400, 302, 0, 100], [402, 302, 90, 100]]), [42, 43]],
  "a wide nib in a corner": [
    strokeOf("oval", 120, 40, [[1200, 700, 108, 45], [1200, 700, 46, 5], [1046, 700, -132, 5]]), [194.8, 52.8],
  ],
  "a narrow nib in a corner": [
    strokeOf("oval", 32, 40, [[1200, 700, -52, 166], [1200, 700, -146, 5], [1200, 525, 149, 5]]), [45.4, 219.3],
  ],
};

// Eight knots in one place, with the nib turning nearly a quarter turn from each to the next.
const spin = (pressure, turn = 89) =>
  Array.from({ length: 8 }, (_, at) => [400, 300, (35 + turn * at) % 180, pressure(at)]);
const swelling = (at) => [5, 200][at % 2];

for (const shape of ["oval", "flat"]) {
  for (const [width, thickness] of [[4, 1], [41, 40], [120, 1]]) {
    strokes[`${shape} ${width} by ${thickness}, spun`] = [strokeOf(shape, width, thickness, spin(() => 100))];
  }
  strokes[`${shape}, swelling`] = [strokeOf(shape, 120, 10, spin(swelling, 0))];
  strokes[`${shape}, spun and swelling`] = [strokeOf(shape, 120, 40, spin(swelling))];
}

const below = seeded(1);
for (let number = 1; number <= 8; number++) {
  const spread = 1 + below(8);
  const rows = Array.from({ length: 2 + below(7) }, () => [
    400 + below(spread), 300 + below(spread), below(361) - 180, 5 + below(196),
  ]);
  strokes[`drawn ${number}`] = [strokeOf(["oval", "flat"][number % 2], 4 + below(117), 1 + below(40), rows)];
}

// This is the time for which the page's thread worked, since other scripts share the machine.
async function timeOf(tab, step) {
  const worked = async () =>
    (await tab.send("Performance.getMetrics")).metrics.find(({ name }) => name === "ThreadTime").value;
  const start = await worked();
  await step();
  await tab.settle();
  return Math.round(1000 * ((await worked()) - start));
}

async function tryStroke(openTab, stroke, size) {
  const tab = await openTab({});
  await tab.waitFor(hasCards);
  await tab.send("Performance.enable");
  const library = JSON.stringify({ samples: [{ name: "spin", strokes: [stroke] }], open: 0 });
  const opening = await timeOf(tab, async () => {
    await tab.send("Page.addScriptToEvaluateOnNewDocument", { source: `localStorage.library = '${library}'` });
    await tab.reload();
    await tab.waitFor(() => document.querySelector(".card-title")?.textContent === "spin");
  });
  ok(opening < mostMilliseconds, `it took ${opening} ms to open`);

  const file = await downloadedText(tab, named("Export SVG"));
  if (size) {
    const found = file.match(/width="(.*?)" height="(.*?)"/).slice(1);
    ok(found.every((length, at) => Math.abs(length - size[at]) <= 1), `it's ${found.join(" by ")}`);
    equal(file.split("z").length - 1, 1, "the ink has a hole");
  }
  equal(pointsIn(file), Number(await textOf(tab, "#point-count")));

  await focusOn(tab, "#sheet");
  const moving = await timeOf(tab, () => pressKeys(tab, "ArrowLeft"));
  ok(moving < mostMilliseconds, `it took ${moving} ms to move a knot`);
  const { knots } = (await savedShelf(tab)).samples[0].strokes[0];
  equal(knots.filter((knot, at) => knot.x === stroke.knots[at].x - 1).length, 1);
  await tab.send("Page.close");
  return { opening, moving };
}

await withChromium(async (openTab) => {
  const times = {};
  for (const [name, row] of Object.entries(strokes)) {
    times[name] = await tryStroke(openTab, ...row).catch((error) => {
      throw new Error(`${name}: ${error.message}`);
    });
  }
  console.table(times);
});
