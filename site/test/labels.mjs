#!/usr/bin/env node
// Types labels into the built page with real input, and reads its files with Chromium's XML parser.
import { deepEqual, equal, notDeepEqual } from "node:assert/strict";
import { savedText, withChromium } from "./chromium.mjs";
import { click, downloadedText, mouse, openShelf, starterHello } from "./shelves.mjs";

const undo = click(`[aria-label="Undo"]`);
const openSample = async (tab) => JSON.parse(await tab.run(savedText)).samples[0];
const textOf = (tab, selector) => tab.run((it) => document.querySelector(it).textContent, selector);
const fieldOf = (tab) => tab.run(() => document.querySelector("#label").value);

// Each piece arrives at once, as a paste does. They replace what was in the field.
async function type(tab, ...pieces) {
  await tab.run(() => {
    const field = document.querySelector("#label");
    field.focus();
    field.select();
  });
  for (const text of pieces) await tab.send("Input.insertText", { text });
  await tab.settle();
}

// The reader is a tab that opens the file as a picture.
async function titlesIn(reader, file) {
  await reader.run(() => (window.isOld = true));
  const url = `data:image/svg+xml;base64,${Buffer.from(file).toString("base64")}`;
  await reader.send("Page.navigate", { url });
  await reader.waitFor(() => !window.isOld && document.readyState === "complete");
  equal(await reader.run(() => document.querySelector("parsererror")?.textContent), undefined);
  return reader.run(() => [...document.querySelectorAll("title")].map((it) => it.textContent));
}

async function setFile(tab) {
  await click(`[aria-label="Export set"]`)(tab);
  await tab.waitFor(() => document.querySelector("#set-obstacles")?.textContent === "", 240);
  const file = await tab.run(downloadedText, ".set-download button");
  const [points, bytes] = [file.split(",").length - 1, Buffer.byteLength(file)];
  const shown = `${points.toLocaleString("en")} points, ${bytes.toLocaleString("en")} bytes`;
  equal(await textOf(tab, "#set-total"), shown);
  await click(`.set-list [aria-label="Close"]`)(tab);
  await tab.settle();
  return file;
}

// What's typed, and what the field keeps of it, if that's not all.
const labels = [
  [`Tom & Jerry, <b>"it's"</b> &amp; ]]>`],
  [`</title><script>alert(1)</script><!--`],
  ["größe\t漢字  😀 שלום\u0085\u2028\u007f."],
  ["a\u0001b\u000bc\uffff", "abc"],
  ["&".repeat(61), "&".repeat(60)],
  ["a".repeat(59) + "😀", "a".repeat(59)],
];

// A place along the tolerance's slider.
async function along(tab, share) {
  const { x, y, width, height } = await tab.run(() =>
    document.querySelector(`[aria-label="Tolerance"]`).getBoundingClientRect().toJSON(),
  );
  return { x: x + share * width, y: y + height / 2 };
}

async function dragSlider(tab) {
  for (const [type, share] of [["mousePressed", 0.5], ["mouseMoved", 0.8], ["mouseReleased", 0.8]]) {
    const place = await along(tab, share);
    await tab.send("Input.dispatchMouseEvent", { type, ...place, button: "left", clickCount: 1 });
    await tab.settle();
  }
}

// This leaves the focus in the field.
async function slideByTouch(tab) {
  for (const [type, share] of [["touchStart", 0.08], ["touchMove", 0.8], ["touchEnd"]]) {
    const touchPoints = share ? [await along(tab, share)] : [];
    await tab.send("Input.dispatchTouchEvent", { type, touchPoints });
    await tab.settle();
  }
}

async function rename(tab) {
  await tab.run(() => document.querySelector(`[aria-label="Sample name"]`).focus());
  await tab.send("Input.insertText", { text: "x" });
}

async function dragKnot(tab) {
  await mouse("mousePressed", 1)(tab);
  await mouse("mouseMoved", 8)(tab);
  await mouse("mouseReleased", 1)(tab);
}

const tests = {
  async "both files give back what's in the field"(tab) {
    const reader = await tab.openSecond();
    for (const [typed, kept = typed] of labels) {
      await type(tab, typed);
      equal(await fieldOf(tab), kept);
      const own = await tab.run(downloadedText, `[aria-label="Export SVG"]`);
      equal(await textOf(tab, "#file-size"), `${Buffer.byteLength(own).toLocaleString("en")} bytes`);
      for (const file of [own, await setFile(tab)]) deepEqual(await titlesIn(reader, file), [kept]);
    }
  },

  async "a set of 200 has every one of the longest labels"(_, openAnother) {
    const label = `"`.repeat(60);
    const tab = await openAnother({ label }, 200);
    deepEqual(await titlesIn(tab, await setFile(tab)), Array(200).fill(label));
  },
};

// The press that begins a drag comes before the field hears that it has been left.
for (const step of [dragKnot, dragSlider, slideByTouch, rename]) {
  tests[`${step.name} straight after typing works, and is a step of its own`] = async (tab) => {
    await type(tab, "a", "b", "\u0001");
    equal(await fieldOf(tab), "ab");
    const typed = await openSample(tab);
    await step(tab);
    notDeepEqual(await openSample(tab), typed, "it did nothing");
    await undo(tab);
    deepEqual(await openSample(tab), typed);
    await undo(tab);
    deepEqual(await openSample(tab), { ...typed, label: "" });
  };
}

await withChromium(async (openTab) => {
  const hello = await starterHello(openTab);
  const open = (fields, count) => openShelf(openTab, { ...hello, ...fields }, count);
  for (const [title, test] of Object.entries(tests)) {
    await test(await open({}, 1), open).catch((error) => {
      console.error(`failed: ${title}\n${error.message}`);
      process.exitCode = 1;
    });
  }
});
