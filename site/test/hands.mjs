// Real keys, clicks and touches, for the scripts that look for changes that she didn't mean.
import { equal } from "node:assert/strict";
import { savedText, withChromium } from "./chromium.mjs";

export const named = (label) => `[aria-label="${label}"]`;

// Gives whole numbers below a limit, which are the same on every run.
export function seeded(seed) {
  return (limit) => {
    seed = (Math.imul(seed, 1103515245) + 12345) >>> 0;
    return (seed >>> 16) % limit;
  };
}

// A place on an element, as shares of its width and height, once it's in view.
export function placeOn(tab, selector, across = 0.5, down = 0.5) {
  const find = (selector, across, down) => {
    const element = document.querySelector(selector);
    element.scrollIntoView({ block: "nearest" });
    const { x, y, width, height } = element.getBoundingClientRect();
    return { x: x + across * width, y: y + down * height };
  };
  return tab.run(find, selector, across, down);
}

export const mouseAt = (tab, type, place, more = {}) =>
  tab.send("Input.dispatchMouseEvent", { type, ...place, button: "left", clickCount: 1, ...more });

export const touchAt = (tab, type, ...touchPoints) =>
  tab.send("Input.dispatchTouchEvent", { type, touchPoints });

export async function clickOn(tab, selector) {
  const place = await placeOn(tab, selector);
  for (const type of ["mousePressed", "mouseReleased"]) await mouseAt(tab, type, place);
  await tab.settle();
}

const keyCodes = { Backspace: 8, Enter: 13, Escape: 27, End: 35, ArrowLeft: 37, ArrowRight: 39, "?": 191 };

// Presses keys such as "ctrl+a Backspace h i Enter".
export async function pressKeys(tab, keys) {
  for (const chord of keys.split(" ")) {
    const key = chord.split("+").at(-1);
    const modifiers = 2 * chord.includes("ctrl+") + 8 * chord.includes("shift+");
    const text = key === "Enter" ? "\r" : key.length === 1 && !modifiers ? key : undefined;
    const windowsVirtualKeyCode = keyCodes[key] ?? key.toUpperCase().charCodeAt(0);
    for (const type of ["keyDown", "keyUp"]) {
      await tab.send("Input.dispatchKeyEvent", { type, key, modifiers, text, windowsVirtualKeyCode });
    }
  }
  await tab.settle();
}

export const savedShelf = async (tab) => JSON.parse(await tab.run(savedText));

export const canUndoAndRedo = (tab) =>
  tab.run(() => ["Undo", "Redo"].map((it) => !document.querySelector(`[aria-label=${it}]`).disabled));

// Each slider's value by its label. Its thumb has to be at the number that's beside it.
export async function sliders(tab) {
  await tab.settle();
  const rows = await tab.run(() =>
    [...document.querySelectorAll("[type=range]")].map((it) => [it.ariaLabel, +it.value, it.ariaValueText]),
  );
  for (const [label, value, text] of rows) {
    equal(value, Math.round(parseFloat(text) * (label === "Tolerance" ? 100 : 1)), `${label}'s thumb`);
  }
  return Object.fromEntries(rows);
}

// Each test is given a function that opens the starters, which it has had the page save.
export function runTests(tests) {
  return withChromium(async (openTab) => {
    async function openStarters(width) {
      const tab = await openTab({}, width);
      await tab.waitFor(() => document.querySelectorAll(".card-count").length === 4);
      for (const name of ["ink", "ampersand"]) await clickOn(tab, named(`Open ${name}`));
      return tab;
    }

    for (const [title, test] of Object.entries(tests)) {
      await test(openStarters).catch((error) => {
        console.error(`failed: ${title}\n${error.message}`);
        process.exitCode = 1;
      });
    }
  });
}
