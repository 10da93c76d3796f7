#!/usr/bin/env node
// A name or a label changes only by what's typed for it, and by the studio's own Undo and Redo.
import { deepEqual, equal } from "node:assert/strict";
import { clickByMouse, named, pressKeys } from "./support/input.mjs";
import { canUndoAndRedo, savedShelf, valueOf } from "./support/reading.mjs";
import { runTests, seeded } from "./support/runner.mjs";
import { openStarters } from "./support/shelves.mjs";

const fields = { name: named("Sample name"), label: "#label" };

// Every sample's name and label, and which is open. The fields have to show that one's.
async function words(tab) {
  const { samples, open } = await savedShelf(tab);
  for (const [key, field] of Object.entries(fields)) equal(await valueOf(tab, field), samples[open][key]);
  return [open, ...samples.map(({ name, label }) => `${name}: ${label}`)];
}

// A menu's command asks the page first, and a script's doesn't.
const browserCommands = ["undo", "redo"].flatMap((command) => [
  (tab) => tab.send("Input.dispatchKeyEvent", { type: "rawKeyDown", commands: [command] }),
  (tab) => tab.run((it) => document.execCommand(it), command),
]);

const tests = {
  async "a menu's Undo doesn't send the next letter to a field that she has left"(open) {
    const tab = await open();
    await clickByMouse(tab, fields.name);
    await pressKeys(tab, "End s");
    await clickByMouse(tab, fields.label);
    await browserCommands[0](tab);
    await pressKeys(tab, "a");
    await clickByMouse(tab, "h1");
    await browserCommands[0](tab);
    await pressKeys(tab, "n");
    equal((await words(tab))[1], "ampersands: a");
  },

  async "a spell that retypes what was undone ends at Enter, like any other"(open) {
    const tab = await open();
    await clickByMouse(tab, fields.label);
    await pressKeys(tab, "a Enter ctrl+z a Enter b ctrl+z");
    equal((await words(tab))[1], "ampersand: a");
  },

  async "the set's fields undo their own typing, and nothing else"(open) {
    const tab = await open();
    await clickByMouse(tab, fields.label);
    await pressKeys(tab, "a n d Enter");
    const before = await words(tab);
    await clickByMouse(tab, named("Export set"));
    for (const [at, value] of ["10", ""].entries()) {
      const field = `.set-settings label:nth-child(${at + 1}) input`;
      await clickByMouse(tab, field);
      await pressKeys(tab, "End 7 ctrl+z");
      equal(await valueOf(tab, field), value);
      await pressKeys(tab, "ctrl+shift+z");
      equal(await valueOf(tab, field), `${value}7`);
      await pressKeys(tab, "ctrl+z ctrl+z ctrl+z");
      deepEqual(await words(tab), before);
    }
  },
};

// Two tabs get the same typing. One also gets the keys and the browser's commands, and the other
// only the buttons.
for (const seed of [1, 2, 3]) {
  tests[`the keys do what the buttons do, and the browser's commands nothing (${seed})`] = async (open) => {
    const [byKeys, byButtons] = [await open(), await open()];
    const inBoth = (step) => Promise.all([byKeys, byButtons].map(step));
    const below = seeded(seed);
    const pick = (...choices) => choices[below(choices.length)];
    for (let step = 0; step < 20; step++) {
      const card = `.card-button:nth-child(${1 + below(3)})`;
      if (below(3) === 0) await inBoth((tab) => clickByMouse(tab, card));
      const field = pick(...Object.values(fields));
      const typing = pick("End", "End h i", "End o Enter", "ctrl+a Backspace", "ctrl+a x Enter End y");
      await inBoth((tab) => clickByMouse(tab, field).then(() => pressKeys(tab, typing)));

      for (let presses = below(3); presses > 0; presses--) {
        const [keys, button] = pick(["ctrl+z", "Undo"], ["ctrl+shift+z", "Redo"], ["ctrl+y", "Redo"]);
        await pressKeys(byKeys, keys);
        await clickByMouse(byButtons, named(button));
        deepEqual(await words(byKeys), await words(byButtons));
      }

      await pick(...browserCommands)(byKeys);
      await byKeys.settle();
      deepEqual(await words(byKeys), await words(byButtons));
      await inBoth((tab) => clickByMouse(tab, "h1"));
      await pick(...browserCommands)(byKeys);
      await byKeys.settle();
      deepEqual(await words(byKeys), await words(byButtons));
      deepEqual(await canUndoAndRedo(byKeys), await canUndoAndRedo(byButtons));
    }
  };
}

await runTests(tests, openStarters);
