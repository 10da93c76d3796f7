// The ways to give the page input. It's all real input, apart from the two that say "ByScript".

export const named = (label) => `[aria-label="${label}"]`;

// A place on an element, as shares of its width and height, once it's in view.
export function placeOn(tab, selector, across = 0.5, down = 0.5) {
  const find = (selector, across, down) => {
    const element = document.querySelector(selector);
    element.scrollIntoView({ block: "nearest" });
    const { x, y, width, height } = element.getBoundingClientRect();
    return { x: x + across * width, y: y + down * height };
  };
  return tab.run(find, selector, across, down);
}

// For several fingers, or a touch that's canceled. One finger is `finger`, below.
export const touchAt = (tab, type, touchPoints = [], more = {}) =>
  tab.send("Input.dispatchTouchEvent", { type, touchPoints, ...more });

function withButton(pointerType) {
  const send = (type, buttons) => (tab, place, more = {}) =>
    tab.send("Input.dispatchMouseEvent", {
      type, pointerType, ...place, button: "left", buttons, clickCount: 1, ...more,
    });
  return { press: send("mousePressed", 1), move: send("mouseMoved", 1), lift: send("mouseReleased", 0) };
}

// Each can `press`, `move` and `lift`. Those take a tab, a place, and perhaps a `timestamp` or a `force`.
export const mouse = withButton("mouse");
export const stylus = withButton("pen");
export const finger = {
  press: (tab, place, more) => touchAt(tab, "touchStart", [place], more),
  move: (tab, place, more) => touchAt(tab, "touchMove", [place], more),
  lift: (tab, _, more) => touchAt(tab, "touchEnd", [], more),
};

export const hoverAt = (tab, place) => mouse.move(tab, place, { button: "none", buttons: 0 });

export async function turnWheel(tab, place, deltaY, { withCtrl = false } = {}) {
  const turn = { type: "mouseWheel", ...place, deltaX: 0, deltaY, modifiers: 2 * withCtrl };
  await tab.send("Input.dispatchMouseEvent", turn);
  await tab.settle();
}

export async function clickByMouse(tab, selector) {
  const place = await placeOn(tab, selector);
  await mouse.press(tab, place);
  await mouse.lift(tab, place);
  await tab.settle();
}

// Sends one kind of the mouse's events, a frame at a time, going right from the selected knot.
export async function fromSelectedKnot(tab, send, count = 1) {
  const { x, y } = await placeOn(tab, ".knot.selected");
  for (let at = 0; at < count; at++) {
    await send(tab, { x: x + 2 * at, y });
    await tab.run(() => new Promise(requestAnimationFrame));
  }
}

export const focusOn = (tab, selector) => tab.run((it) => document.querySelector(it).focus(), selector);

const keyCodes = {
  Backspace: 8, Enter: 13, Escape: 27, End: 35, ArrowLeft: 37, ArrowRight: 39, ArrowDown: 40, "?": 191,
};

// Presses keys such as "ctrl+a Backspace h i Enter". A step that's timed does its own settling.
export async function pressKeys(tab, keys, { settles = true } = {}) {
  for (const chord of keys.split(" ")) {
    const key = chord.split("+").at(-1);
    const modifiers = 2 * chord.includes("ctrl+") + 8 * chord.includes("shift+");
    const text = key === "Enter" ? "\r" : key.length === 1 && !modifiers ? key : undefined;
    const windowsVirtualKeyCode = keyCodes[key] ?? key.toUpperCase().charCodeAt(0);
    for (const type of ["keyDown", "keyUp"]) {
      await tab.send("Input.dispatchKeyEvent", { type, key, modifiers, text, windowsVirtualKeyCode });
    }
  }
  if (settles) await tab.settle();
}

// This moves no pointer and no focus, and doesn't wait for the page.
export const clickByScript = (tab, selector) => tab.run((it) => document.querySelector(it).click(), selector);

// Sets a field or a slider, and tells the page that the value has been entered.
export const enterByScript = (tab, selector, value) =>
  tab.run((selector, value) => {
    const field = document.querySelector(selector);
    field.value = value;
    for (const type of ["input", "change"]) field.dispatchEvent(new Event(type, { bubbles: true }));
  }, selector, value);
