// What the scripts that try a long shelf share.
import { savedText } from "./chromium.mjs";

export async function starterHello(openTab) {
  const tab = await openTab({});
  await tab.waitFor(() => document.querySelector(".card-title") !== null);
  await click(`[aria-label="Open hello"]`)(tab);
  return JSON.parse(await tab.run(savedText)).samples[1];
}

// Each copy has its first knot one pixel further right than the last.
function shelfOf(hello, count) {
  const samples = Array.from({ length: count }, (_, at) => {
    const sample = structuredClone({ ...hello, name: `hello ${at + 1}` });
    sample.strokes[0].knots[0].x += at;
    return sample;
  });
  return { library: JSON.stringify({ samples, open: 0 }) };
}

export const click = (selector) => (tab) => tab.run((it) => document.querySelector(it).click(), selector);

// Moves the mouse from the selected knot, a frame at a time.
export const mouse = (type, moves) => async (tab) => {
  const { x, y } = await tab.run(() =>
    document.querySelector(".knot.selected").getBoundingClientRect().toJSON(),
  );
  for (let move = 0; move < moves; move++) {
    const place = { x: x + 4 + 2 * move, y: y + 4 };
    await tab.send("Input.dispatchMouseEvent", { type, ...place, button: "left" });
    await tab.run(() => new Promise(requestAnimationFrame));
  }
};

export async function openShelf(openTab, hello, count) {
  const tab = await openTab(shelfOf(hello, count));
  await tab.waitFor(() => document.querySelector(".card-title") !== null);
  return tab;
}

export const hasEveryPicture = () => document.querySelector(".card-title:last-child") === null;

// This runs in the page.
export async function downloadedText(button) {
  let file;
  const create = URL.createObjectURL;
  URL.createObjectURL = (blob) => create((file = blob));
  const keepFromDisk = (event) => event.target.download && event.preventDefault();
  document.addEventListener("click", keepFromDisk, true);
  document.querySelector(button).click();
  while (!file) await new Promise(requestAnimationFrame);
  return file.text();
}
