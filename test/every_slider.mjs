#!/usr/bin/env node
// Tries swipes, taps, drags, the mouse and the keyboard on every slider of the built site.
import assert from "node:assert/strict";
import { test } from "node:test";
import { eventually, inChromium } from "./support/chromium.mjs";
import {
  drag, lift, mouseClick, openPhone, placeOf, settle, stateOf, swipe, tap,
} from "./support/touch.mjs";

// This gives him a last fade, and leaves his hair to be given.
const cardLink = "/?code=F7Z-M22-22Z&h=F752-2TVG-4US";

// Calls `check` with the label of each slider that any step has, so that a new one is tried too.
async function forEachSlider(tab, check) {
  const labels = selector => tab.run(
    selector => [...document.querySelectorAll(`${selector} [type=range]`)].map(it => it.ariaLabel),
    selector,
  );

  await eventually(() => tab.run(() => document.querySelector(".toast button").click()));
  const tried = [];
  for (const step of ["Today", "Style", "Hair", "Beard", "Finish", "Card"]) {
    await tab.click(step === "Style" ? "Next" : step);
    await settle(tab);
    for (const label of await labels(step === "Style" ? "main" : "#step")) {
      await check(label);
      tried.push(label);
    }
  }

  assert.ok(tried.length >= 8, `only ${tried} were found`);
}

// Each begins this far along a slider, and goes mainly up or down. The last two set off sideways.
const swipes = [
  [0.1, [0, -100]],
  [0.9, [0, 60]],
  [0.5, [0, -12]],
  [0.3, [50, -70]],
  [0.7, [-40, 60]],
  [0.6, [0, -60], [0, 60]],
  [0.2, [10, 0], [0, -80]],
  [0.8, [-30, 0], [0, -100]],
];

test("no swipe up or down from any slider changes anything, with or without room to scroll", () =>
  Promise.all([[360, 640], [1280, 1400]].map(screen => inChromium(async browser => {
    const tab = await openPhone(browser, ...screen, cardLink);
    await forEachSlider(tab, async label => {
      const before = await stateOf(tab);
      for (const [along, ...legs] of swipes) {
        const { left, width, y } = await placeOf(tab, label);
        await swipe(tab, { x: left + width * along, y }, ...legs);
        assert.deepEqual(await stateOf(tab), before, `${label} was changed by ${legs.join(" ")}`);
      }
    });
  }))));

test("every slider follows a tap, a sideways drag, the mouse and the keyboard, even after a swipe", () =>
  inChromium(async browser => {
    const tab = await openPhone(browser, 360, 640, cardLink);
    await forEachSlider(tab, async label => {
      const slider = `[type=range][aria-label="${label}"]`;
      const place = () => tab.run(slider => {
        const { value, min } = document.querySelector(slider);
        return value - min;
      }, slider);

      const along = async share => {
        const { left, width, y } = await placeOf(tab, label);
        return { x: left + width * share, y };
      };

      await swipe(tab, await along(0.5), [0, -40]);
      await tap(tab, await along(0.01));
      assert.equal(await place(), 0, `${label}, by a tap`);

      // It follows the finger before that's lifted.
      await drag(tab, await along(0.3), [80, 20]);
      const dragged = await place();
      await lift(tab);
      assert.ok(dragged > 0 && await place() === dragged, `${label}, by a drag`);

      await swipe(tab, await along(0.5), [0, -40]);
      await mouseClick(tab, await along(0.01));
      assert.equal(await place(), 0, `${label}, by the mouse`);
      await swipe(tab, await along(0.5), [0, -40]);
      await tab.send("Input.dispatchKeyEvent", { type: "keyDown", key: "ArrowRight", windowsVirtualKeyCode: 39 });
      assert.equal(await place(), 1, `${label}, by a key`);

      // This leaves him the hair for the next slider to move in.
      await tap(tab, await along(0.6));
    });
  }));
