#!/usr/bin/env node
// A finger on a slider. What it does is partly the browser's own doing, so this drives the built site.
import assert from "node:assert/strict";
import { test } from "node:test";
import { eventually, inChromium } from "./support/chromium.mjs";
import {
  assertCardHas, drag, isHairGiven, lengths, lift, mouseClick, openPhone, placeOf, settle, stateOf,
  swipe, tap,
} from "./support/touch.mjs";

function scrolled(tab) {
  return tab.run(() => document.querySelector("#step").scrollTop);
}

// A slider's thumb is 24 px wide, and stays within its ends.
function thumbAt(slider, notch) {
  return { x: slider.left + 12 + (slider.width - 24) * notch / 29, y: slider.y };
}

test("a swipe up from the Top slider scrolls the Hair step, and leaves the cut", () =>
  inChromium(async browser => {
    const tab = await openPhone(browser, 360, 640);
    await tab.click("Next", "Hair");
    await swipe(tab, { ...await placeOf(tab, "Top"), x: 70 }, [0, -150]);
    assert.ok(await scrolled(tab) > 100);
    await assertCardHas(tab, "Top: Scissors, leaving 35 mm, combed forward", "Code: F7Z-M22-22Z");
  }));

test("a swipe up from the Beard slider's track or its thumb chooses no length", () =>
  inChromium(async browser => {
    const tab = await openPhone(browser, 360, 640);
    await tab.slide("Beard", 16);
    await tab.click("Beard");
    await swipe(tab, { ...await placeOf(tab, "Beard"), x: 30 }, [0, -100]);
    await swipe(tab, thumbAt(await placeOf(tab, "Beard"), 16), [0, -100]);
    assert.ok(await tab.run(() => document.querySelector("#step [type=checkbox]").checked));
    await assertCardHas(tab, "Beard: Leave as it is");
  }));

test("a swipe up on Today doesn't give his hair, and a tap or a sideways drag does", () =>
  inChromium(async browser => {
    const gestures = [
      ["60 mm", false, (tab, y) => swipe(tab, { x: 320, y }, [0, -200])],
      ["140 mm", true, (tab, y) => tap(tab, { x: 320, y })],
      ["140 mm", true, (tab, y) => swipe(tab, { x: 100, y }, [220, 0])],
    ];

    for (const [top, isGiven, gesture] of gestures) {
      const tab = await openPhone(browser, 360, 640);
      await gesture(tab, (await placeOf(tab, "Top")).y);
      assert.deepEqual([await lengths(tab), await isHairGiven(tab)], [[top, "25 mm", "10 mm"], isGiven]);
    }
  }));

// This gives him a last fade, and leaves his hair to be given.
const cardLink = "/?code=F7Z-M22-22Z&h=F752-2TVG-4US";

// Calls `check` with the label of each slider that any step has, so that a new one is tried too.
async function forEachSlider(tab, check) {
  const labels = selector => tab.run(
    selector => [...document.querySelectorAll(`${selector} [type=range]`)].map(it => it.ariaLabel),
    selector,
  );

  await eventually(() => tab.run(() => document.querySelector(".toast button").click()));
  const tried = [];
  for (const step of ["Today", "Style", "Hair", "Beard", "Finish", "Card"]) {
    await tab.click(step === "Style" ? "Next" : step);
    await settle(tab);
    for (const label of await labels(step === "Style" ? "main" : "#step")) {
      await check(label);
      tried.push(label);
    }
  }

  assert.ok(tried.length >= 8, `only ${tried} were found`);
}

// Each begins this far along a slider, and goes mainly up or down. The last two set off sideways.
const swipes = [
  [0.1, [0, -100]],
  [0.9, [0, 60]],
  [0.5, [0, -12]],
  [0.3, [50, -70]],
  [0.7, [-40, 60]],
  [0.6, [0, -60], [0, 60]],
  [0.2, [10, 0], [0, -80]],
  [0.8, [-30, 0], [0, -100]],
];

test("no swipe up or down from any slider changes anything, with or without room to scroll", () =>
  Promise.all([[360, 640], [1280, 1400]].map(screen => inChromium(async browser => {
    const tab = await openPhone(browser, ...screen, cardLink);
    await forEachSlider(tab, async label => {
      const before = await stateOf(tab);
      for (const [along, ...legs] of swipes) {
        const { left, width, y } = await placeOf(tab, label);
        await swipe(tab, { x: left + width * along, y }, ...legs);
        assert.deepEqual(await stateOf(tab), before, `${label} was changed by ${legs.join(" ")}`);
      }
    });
  }))));

test("a swipe that sets off sideways and then goes up still scrolls", () =>
  inChromium(async browser => {
    const tab = await openPhone(browser, 360, 640);
    await tab.click("Next", "Hair");
    await swipe(tab, await placeOf(tab, "Top"), [30, 0], [0, -150]);
    assert.ok(await scrolled(tab) > 100);
  }));

// A real glide would be over by the time that a busy machine touched it. So these are the events
// that Chromium sends, where only the touch that stops a glide can't be cancelled.
test("a touch that stops the step gliding doesn't set the slider that it lands on", () =>
  inChromium(async browser => {
    const tab = await openPhone(browser, 360, 640);
    for (const [isGliding, top] of [[true, "60 mm"], [false, "6 mm"]]) {
      await tab.run(isGliding => {
        const target = document.querySelector("[aria-label=Top]");
        const touches = [new Touch({ identifier: 1, target })];
        const touch = (type, more) => new TouchEvent(type, { bubbles: true, changedTouches: touches, ...more });
        document.querySelector("#step").dispatchEvent(new Event(isGliding ? "scroll" : "scrollend"));
        target.dispatchEvent(touch("touchstart", { targetTouches: touches, cancelable: !isGliding }));
        target.value = 5;
        target.dispatchEvent(new Event("input", { bubbles: true }));
        target.dispatchEvent(touch("touchend"));
      }, isGliding);

      await settle(tab);
      assert.equal((await lengths(tab))[0], top);
    }
  }));

test("every slider follows a tap, a sideways drag, the mouse and the keyboard, even after a swipe", () =>
  inChromium(async browser => {
    const tab = await openPhone(browser, 360, 640, cardLink);
    await forEachSlider(tab, async label => {
      const slider = `[type=range][aria-label="${label}"]`;
      const place = () => tab.run(slider => {
        const { value, min } = document.querySelector(slider);
        return value - min;
      }, slider);

      const along = async share => {
        const { left, width, y } = await placeOf(tab, label);
        return { x: left + width * share, y };
      };

      await swipe(tab, await along(0.5), [0, -40]);
      await tap(tab, await along(0.01));
      assert.equal(await place(), 0, `${label}, by a tap`);

      // It follows the finger before that's lifted.
      await drag(tab, await along(0.3), [80, 20]);
      const dragged = await place();
      await lift(tab);
      assert.ok(dragged > 0 && await place() === dragged, `${label}, by a drag`);

      await swipe(tab, await along(0.5), [0, -40]);
      await mouseClick(tab, await along(0.01));
      assert.equal(await place(), 0, `${label}, by the mouse`);
      await swipe(tab, await along(0.5), [0, -40]);
      await tab.send("Input.dispatchKeyEvent", { type: "keyDown", key: "ArrowRight", windowsVirtualKeyCode: 39 });
      assert.equal(await place(), 1, `${label}, by a key`);

      // This leaves him the hair for the next slider to move in.
      await tap(tab, await along(0.6));
    });
  }));
