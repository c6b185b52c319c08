#!/usr/bin/env node
// A finger on a slider. What it does is partly the browser's own doing, so this drives the built site.
import assert from "node:assert/strict";
import { test } from "node:test";
import { inChromium } from "./support/chromium.mjs";
import {
  assertCardHas, isHairGiven, lengths, openPhone, placeOf, settle, swipe, tap,
} from "./support/touch.mjs";

function scrolled(tab) {
  return tab.run(() => document.querySelector("#step").scrollTop);
}

// A slider's thumb is 24 px wide, and stays within its ends.
function thumbAt(slider, notch) {
  return { x: slider.left + 12 + (slider.width - 24) * notch / 29, y: slider.y };
}

test("a swipe up from the Top slider scrolls the Hair step, and leaves the cut", () =>
  inChromium(async browser => {
    const tab = await openPhone(browser, 360, 640);
    await tab.click("Next", "Hair");
    await swipe(tab, { ...await placeOf(tab, "Top"), x: 70 }, [0, -150]);
    assert.ok(await scrolled(tab) > 100);
    await assertCardHas(tab, "Top: Scissors, leaving 35 mm, combed forward", "Code: F7Z-M22-22Z");
  }));

test("a swipe up from the Beard slider's track or its thumb chooses no length", () =>
  inChromium(async browser => {
    const tab = await openPhone(browser, 360, 640);
    await tab.slide("Beard", 16);
    await tab.click("Beard");
    await swipe(tab, { ...await placeOf(tab, "Beard"), x: 30 }, [0, -100]);
    await swipe(tab, thumbAt(await placeOf(tab, "Beard"), 16), [0, -100]);
    assert.ok(await tab.run(() => document.querySelector("#step [type=checkbox]").checked));
    await assertCardHas(tab, "Beard: Leave as it is");
  }));

test("a swipe up on Today doesn't give his hair, and a tap or a sideways drag does", () =>
  inChromium(async browser => {
    const gestures = [
      ["60 mm", false, (tab, y) => swipe(tab, { x: 320, y }, [0, -200])],
      ["140 mm", true, (tab, y) => tap(tab, { x: 320, y })],
      ["140 mm", true, (tab, y) => swipe(tab, { x: 100, y }, [220, 0])],
    ];

    for (const [top, isGiven, gesture] of gestures) {
      const tab = await openPhone(browser, 360, 640);
      await gesture(tab, (await placeOf(tab, "Top")).y);
      assert.deepEqual([await lengths(tab), await isHairGiven(tab)], [[top, "25 mm", "10 mm"], isGiven]);
    }
  }));

test("a swipe that sets off sideways and then goes up still scrolls", () =>
  inChromium(async browser => {
    const tab = await openPhone(browser, 360, 640);
    await tab.click("Next", "Hair");
    await swipe(tab, await placeOf(tab, "Top"), [30, 0], [0, -150]);
    assert.ok(await scrolled(tab) > 100);
  }));

// A real glide would be over by the time that a busy machine touched it. So these are the events
// that Chromium sends, where only the touch that stops a glide can't be cancelled.
test("a touch that stops the step gliding doesn't set the slider that it lands on", () =>
  inChromium(async browser => {
    const tab = await openPhone(browser, 360, 640);
    for (const [isGliding, top] of [[true, "60 mm"], [false, "6 mm"]]) {
      await tab.run(isGliding => {
        const target = document.querySelector("[aria-label=Top]");
        const touches = [new Touch({ identifier: 1, target })];
        const touch = (type, more) => new TouchEvent(type, { bubbles: true, changedTouches: touches, ...more });
        document.querySelector("#step").dispatchEvent(new Event(isGliding ? "scroll" : "scrollend"));
        target.dispatchEvent(touch("touchstart", { targetTouches: touches, cancelable: !isGliding }));
        target.value = 5;
        target.dispatchEvent(new Event("input", { bubbles: true }));
        target.dispatchEvent(touch("touchend"));
      }, isGliding);

      await settle(tab);
      assert.equal((await lengths(tab))[0], top);
    }
  }));
