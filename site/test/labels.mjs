#!/usr/bin/env node
// Types labels into the built page with real input, and reads its files with Chromium's XML parser.
import { deepEqual, equal, notDeepEqual } from "node:assert/strict";
import { clickByScript, finger, focusOn, fromSelectedKnot, mouse, named, placeOn } from "./support/input.mjs";
import { downloadedSet, downloadedText, savedShelf, textOf, valueOf } from "./support/reading.mjs";
import { runTests } from "./support/runner.mjs";
import { openHellos } from "./support/shelves.mjs";

const undo = (tab) => clickByScript(tab, named("Undo"));
const openSample = async (tab) => (await savedShelf(tab)).samples[0];

// Each piece arrives at once, as a paste does. They replace what was in the field.
async function paste(tab, ...pieces) {
  await tab.run(() => {
    const field = document.querySelector("#label");
    field.focus();
    field.select();
  });
  for (const text of pieces) await tab.send("Input.insertText", { text });
  await tab.settle();
}

// The reader is a tab that opens the file as a picture.
async function titlesIn(reader, file) {
  await reader.run(() => (window.isOld = true));
  const url = `data:image/svg+xml;base64,${Buffer.from(file).toString("base64")}`;
  await reader.send("Page.navigate", { url });
  await reader.waitFor(() => !window.isOld && document.readyState === "complete");
  equal(await reader.run(() => document.querySelector("parsererror")?.textContent), undefined);
  return reader.run(() => [...document.querySelectorAll("title")].map((it) => it.textContent));
}

async function setFile(tab) {
  await clickByScript(tab, named("Export set"));
  await tab.waitFor(() => document.querySelector("#set-obstacles")?.textContent === "", 240);
  const file = await downloadedSet(tab);
  await clickByScript(tab, `.set-list [aria-label="Close"]`);
  await tab.settle();
  return file;
}

// What's typed, and what the field keeps of it, if that's not all.
const labels = [
  [`Tom & Jerry, <b>"it's"</b> &amp; ]]>`],
  [`</title><script>alert(1)</script><!--`],
  ["größe\t漢字  😀 שלום\u0085\u2028\u007f."],
  ["a\u0001b\u000bc\uffff", "abc"],
  ["&".repeat(61), "&".repeat(60)],
  ["a".repeat(59) + "😀", "a".repeat(59)],
];

// Drags the tolerance's slider to the right, from this share of the way along it.
async function slide(tab, pointer, from) {
  for (const [send, share] of [[pointer.press, from], [pointer.move, 0.8], [pointer.lift, 0.8]]) {
    await send(tab, await placeOn(tab, named("Tolerance"), share));
    await tab.settle();
  }
}

const dragSlider = (tab) => slide(tab, mouse, 0.5);

// This leaves the focus in the field.
const slideByTouch = (tab) => slide(tab, finger, 0.08);

async function rename(tab) {
  await focusOn(tab, named("Sample name"));
  await tab.send("Input.insertText", { text: "x" });
}

async function dragKnot(tab) {
  await fromSelectedKnot(tab, mouse.press);
  await fromSelectedKnot(tab, mouse.move, 8);
  await fromSelectedKnot(tab, mouse.lift);
}

const tests = {
  async "both files give back what's in the field"(open) {
    const tab = await open();
    const reader = await tab.openSecond();
    for (const [typed, kept = typed] of labels) {
      await paste(tab, typed);
      equal(await valueOf(tab, "#label"), kept);
      const own = await downloadedText(tab, named("Export SVG"));
      equal(await textOf(tab, "#file-size"), `${Buffer.byteLength(own).toLocaleString("en")} bytes`);
      for (const file of [own, await setFile(tab)]) deepEqual(await titlesIn(reader, file), [kept]);
    }
  },

  async "a set of 200 has every one of the longest labels"(open) {
    const label = `"`.repeat(60);
    const tab = await open(200, { label });
    deepEqual(await titlesIn(tab, await setFile(tab)), Array(200).fill(label));
  },
};

// The press that begins a drag comes before the field hears that it has been left.
for (const step of [dragKnot, dragSlider, slideByTouch, rename]) {
  tests[`${step.name} straight after typing works, and is a step of its own`] = async (open) => {
    const tab = await open();
    await paste(tab, "a", "b", "\u0001");
    equal(await valueOf(tab, "#label"), "ab");
    const typed = await openSample(tab);
    await step(tab);
    notDeepEqual(await openSample(tab), typed, "it did nothing");
    await undo(tab);
    deepEqual(await openSample(tab), typed);
    await undo(tab);
    deepEqual(await openSample(tab), { ...typed, label: "" });
  };
}

await runTests(tests, openHellos);
