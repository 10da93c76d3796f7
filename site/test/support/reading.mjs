// The ways to read back what the page shows, saves and downloads.
import { equal } from "node:assert/strict";

// These two run in the page. The key has a prefix for its area.
export const savedText = () =>
  Object.entries(localStorage).find(([key]) => key.endsWith("/library"))?.[1];
export const hasEveryPicture = () => document.querySelector(".card-title:last-child") === null;

export const savedShelf = async (tab) => JSON.parse(await tab.run(savedText));

export const textOf = (tab, selector) => tab.run((it) => document.querySelector(it).textContent, selector);
export const valueOf = (tab, selector) => tab.run((it) => document.querySelector(it).value, selector);
export const isOff = (tab, selector) => tab.run((it) => document.querySelector(it).disabled, selector);

export const canUndoAndRedo = (tab) =>
  tab.run(() => ["Undo", "Redo"].map((it) => !document.querySelector(`[aria-label=${it}]`).disabled));

// Each slider's value by its label. Its thumb has to be at the number that's beside it.
export async function sliders(tab) {
  await tab.settle();
  const rows = await tab.run(() =>
    [...document.querySelectorAll("[type=range]")].map((it) => [it.ariaLabel, +it.value, it.ariaValueText]),
  );
  for (const [label, value, text] of rows) {
    equal(value, Math.round(parseFloat(text) * (label === "Tolerance" ? 100 : 1)), `${label}'s thumb`);
  }
  return Object.fromEntries(rows);
}

// The sheet's shift to the right and down, and its zoom.
export async function viewOf(tab) {
  await tab.settle();
  const transform = await tab.run(() => document.querySelector("#sheet > g").getAttribute("transform"));
  return transform.match(/-?[\d.]+(e-?\d+)?/g).map(Number);
}

export const pointsIn = (file) => file.split(",").length - 1;

// Clicks a button, and gives the file that it would download.
export const downloadedText = (tab, button) =>
  tab.run(async (button) => {
    let file;
    const create = URL.createObjectURL;
    URL.createObjectURL = (blob) => create((file = blob));
    const keepFromDisk = (event) => event.target.download && event.preventDefault();
    document.addEventListener("click", keepFromDisk, true);
    document.querySelector(button).click();
    while (!file) await new Promise(requestAnimationFrame);
    return file.text();
  }, button);

// The set's list has to be open, and its total has to be the file's.
export async function downloadedSet(tab) {
  const file = await downloadedText(tab, ".set-download button");
  const [points, bytes] = [pointsIn(file), Buffer.byteLength(file)].map((it) => it.toLocaleString("en"));
  equal(await textOf(tab, "#set-total"), `${points} points, ${bytes} bytes`);
  return file;
}
