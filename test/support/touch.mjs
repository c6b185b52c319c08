// A phone with a touch screen, and no WebGL, which would only slow it down.
import assert from "node:assert/strict";
import { eventually, withoutWebGL } from "./chromium.mjs";

export async function openPhone(browser, width, height, address = "/") {
  const tab = await browser.open(address, withoutWebGL);
  const screen = { width, height, deviceScaleFactor: 1, mobile: true };
  await tab.send("Emulation.setDeviceMetricsOverride", screen);
  await tab.send("Emulation.setTouchEmulationEnabled", { enabled: true });
  await eventually(async () => assert.equal(await tab.run(() => innerWidth), width));
  return tab;
}

// Waits for the page to deal with what it has been sent, and for any scrolling to stop.
export function settle(tab) {
  return tab.run(async () => {
    const step = document.querySelector("#step");
    for (let stillFor = 0; stillFor < 4;) {
      const top = step.scrollTop;
      await new Promise(requestAnimationFrame);
      stillFor = step.scrollTop === top ? stillFor + 1 : 0;
    }
  });
}

// Scrolls a control into sight, and gives its box and its middle. It's found by its whole label.
export async function placeOf(tab, label) {
  await settle(tab);
  return tab.run(label => {
    const within = document.querySelector("dialog[open]") ?? document;
    const controls = within.querySelectorAll("input, button:not([role=tab])");
    const found = [...controls].find(it => (it.ariaLabel ?? it.textContent.trim()) === label);
    found.scrollIntoView({ block: "nearest" });
    const { left, top, width, height } = found.getBoundingClientRect();
    return { left, width, x: left + width / 2, y: top + height / 2 };
  }, label);
}

// An event's `time` is in milliseconds since 1970. The page goes by that, however late it arrives.
function touch(tab, type, touchPoints, time) {
  return tab.send("Input.dispatchTouchEvent", { type, touchPoints, timestamp: time / 1000 });
}

export async function tap(tab, { x, y }, time = Date.now()) {
  // They're sent together, or a busy machine would make it a long press.
  await Promise.all([touch(tab, "touchStart", [{ x, y }], time), touch(tab, "touchEnd", [], time)]);
  await settle(tab);
}

export async function mouseClick(tab, { x, y }, time = Date.now()) {
  const click = { x, y, button: "left", clickCount: 1, timestamp: time / 1000 };
  await tab.send("Input.dispatchMouseEvent", { type: "mousePressed", ...click });
  await tab.send("Input.dispatchMouseEvent", { type: "mouseReleased", ...click });
  await settle(tab);
}

export async function pressEnter(tab) {
  await tab.send("Input.dispatchKeyEvent", { type: "keyDown", key: "Enter", text: "\r", windowsVirtualKeyCode: 13 });
  await settle(tab);
}

// Puts a finger down, and moves it by each `[across, down]` in turn. It's left on the screen.
export async function drag(tab, { x, y }, ...legs) {
  const sent = [touch(tab, "touchStart", [{ x, y }], Date.now())];
  for (const [across, down] of legs) {
    const steps = Math.ceil(Math.hypot(across, down) / 20);
    for (let step = 0; step < steps; step++) {
      [x, y] = [x + across / steps, y + down / steps];
      sent.push(touch(tab, "touchMove", [{ x, y }], Date.now()));
      await tab.run(() => new Promise(requestAnimationFrame));
    }
  }

  await Promise.all(sent);
  await settle(tab);
}

export async function lift(tab) {
  await touch(tab, "touchEnd", [], Date.now());
  await settle(tab);
}

export async function swipe(tab, from, ...legs) {
  await drag(tab, from, ...legs);
  await lift(tab);
}

export function texts(tab, selector) {
  return tab.run(selector => [...document.querySelectorAll(selector)].map(it => it.textContent.trim()), selector);
}

// The figures beside the open step's sliders.
export function lengths(tab) {
  return texts(tab, ".length strong");
}

export function isHairGiven(tab) {
  return tab.run(() => !document.querySelector("[role=tab]:last-of-type").matches(":disabled, [aria-disabled=true]"));
}

// All that the page has saved, all that it says, and where its controls stand.
export function stateOf(tab) {
  return tab.run(() => ({
    saved: { ...localStorage, ...sessionStorage },
    words: document.querySelector("main").innerText,
    fields: [...document.querySelectorAll("input")].map(it => `${it.value} ${it.checked}`),
  }));
}

export async function assertCardHas(tab, ...lines) {
  await tab.click("Card");
  await settle(tab);
  const card = await texts(tab, ".card-text li");
  for (const line of lines) assert.ok(card.includes(line), `"${line}" isn't in ${card.join("\n")}`);
}
