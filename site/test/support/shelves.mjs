// The shelves that the scripts open the page with.
import { clickByMouse, clickByScript, named } from "./input.mjs";
import { savedShelf } from "./reading.mjs";

export const hasCards = () => document.querySelector(".card-title") !== null;

export async function openShelf(openTab, samples, width) {
  const tab = await openTab({ library: JSON.stringify({ samples, open: 0 }) }, width);
  await tab.waitFor(hasCards);
  return tab;
}

// Opening a sample has the page save them.
export async function openStarters(openTab, width) {
  const tab = await openTab({}, width);
  await tab.waitFor(() => document.querySelectorAll(".card-count").length === 4);
  for (const name of ["ink", "ampersand"]) await clickByMouse(tab, named(`Open ${name}`));
  return tab;
}

async function starterHello(openTab) {
  const tab = await openTab({});
  await tab.waitFor(hasCards);
  await clickByScript(tab, named("Open hello"));
  return (await savedShelf(tab)).samples[1];
}

let hello;

// Copies of the starter "hello". Each has its first knot one pixel further right than the last.
export async function openHellos(openTab, count = 1, fields = {}) {
  hello ??= await starterHello(openTab);
  const samples = Array.from({ length: count }, (_, at) => {
    const sample = structuredClone({ ...hello, ...fields, name: `hello ${at + 1}` });
    sample.strokes[0].knots[0].x += at;
    return sample;
  });
  return openShelf(openTab, samples);
}
