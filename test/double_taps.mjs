#!/usr/bin/env node
// A second tap where a dialog has just been. Where that lands depends on the layout, and what it
// does there on the browser, so this drives the built site.
import assert from "node:assert/strict";
import { test } from "node:test";
import { eventually, inChromium } from "./support/chromium.mjs";
import {
  assertCardHas, isHairGiven, lengths, mouseClick, openPhone, placeOf, pressEnter, settle, stateOf,
  tap, texts,
} from "./support/touch.mjs";

async function tapTwice(tab, place, gap = 150) {
  const time = Date.now();
  await tap(tab, place, time);
  await tap(tab, place, time + gap);
}

async function typeCodes(tab, ...codes) {
  await settle(tab);
  await tab.run(codes => document.querySelectorAll("dialog input").forEach((field, i) => {
    field.value = codes[i];
    field.dispatchEvent(new Event("input", { bubbles: true }));
  }), codes);
}

function inAFortnight() {
  const { now } = Date;
  Date.now = () => now() + 14 * 86_400_000;
}

test("a double tap on Restore the cut leaves the hair that the code gives", () =>
  inChromium(async browser => {
    const tab = await openPhone(browser, 390, 844);
    await tab.run(inAFortnight);
    await tab.click("Enter code");
    await typeCodes(tab, "M7Z-NA2-22K", "G753-2TVG-4WX");
    await tapTwice(tab, await placeOf(tab, "Restore the cut"));
    assert.deepEqual(await lengths(tab), ["45 mm", "10 mm", "6 mm", "10 mm"]);
    assert.deepEqual(await texts(tab, "label:has([name=last-fade]:checked)"), ["Mid"]);
    assert.match((await texts(tab, ".desk > footer p"))[0], /^Estimated from your card of 1 March 2027/);
    assert.deepEqual(await texts(tab, ".verdict"), []);
    await tab.click("Next");
    await settle(tab);
    assert.deepEqual(await texts(tab, ".verdict"), ["This cut needs 5 weeks of growth"]);
  }));

test("a double tap on Cancel chooses no beard, and a tap there a second later does", () =>
  inChromium(async browser => {
    for (const [gap, beard, code] of [
      [150, "Leave as it is", "F7Z-M22-22Z"],
      [1000, "Clipper #5 (16 mm), with natural edges", "F7A-M22-22V"],
    ]) {
      const tab = await openPhone(browser, 360, 740);
      await tab.slide("Beard", 16);
      await tab.click("Beard", "Enter code");
      await tapTwice(tab, await placeOf(tab, "Cancel"), gap);
      await assertCardHas(tab, `Beard: ${beard}`, `Code: ${code}`);
    }
  }));

test("a double tap on Start again doesn't give the new customer's hair", () =>
  inChromium(async browser => {
    const tab = await openPhone(browser, 768, 1024);
    await tab.click("New customer");
    await tapTwice(tab, await placeOf(tab, "Start again"));
    assert.deepEqual([await lengths(tab), await isHairGiven(tab)], [["60 mm", "25 mm", "10 mm"], false]);
  }));

// Each dialog, by the button that opens it, and each place that closes it. A null is outside it.
const closings = [
  ["Enter code", "Restore the cut"],
  ["Enter code", "Cancel"],
  ["Enter code", null],
  ["Barber's guards", "Done"],
  ["Barber's guards", null],
  ["New customer", "Cancel"],
  ["New customer", "Start again"],
];

// Closes a dialog by `press`, from the Hair step, and gives where and when that was.
async function close(tab, press, [opener, closer]) {
  await tab.click("Today", "Next", "Hair", opener);
  if (closer === "Restore the cut") await typeCodes(tab, "F7Z-M22-22Z", "");
  const place = closer ? await placeOf(tab, closer) : { x: 6, y: 300 };
  await settle(tab);
  const time = Date.now();
  await press(tab, place, time);
  assert.deepEqual(await texts(tab, "dialog[open]"), []);
  return { place, time };
}

test("a second tap or click changes nothing, whichever way a dialog was closed, at any size", () =>
  Promise.all([[320, 520], [412, 780], [1024, 768]].map(screen => inChromium(async browser => {
    const tab = await openPhone(browser, ...screen);
    for (const press of [tap, mouseClick]) {
      for (const closing of closings) {
        const { place, time } = await close(tab, press, closing);

        // A notice goes by itself, which would be a change.
        await tab.run(() => document.querySelectorAll(".toast button").forEach(it => it.click()));
        await eventually(async () => assert.deepEqual(await texts(tab, ".toast"), []));
        const before = await stateOf(tab);
        await press(tab, place, time + 150);
        assert.deepEqual(await stateOf(tab), before, `${press.name} on ${closing} at ${screen}`);
      }
    }
  }))));

// A button that fills the screen stands for whatever some layout may put behind a dialog.
async function reachesPage(tab, act) {
  await tab.run(() => {
    const probe = document.body.appendChild(document.createElement("button"));
    Object.assign(probe, { id: "probe", style: "position: fixed; inset: 0; height: auto", heard: [] });
    for (const type of ["pointerdown", "mousedown", "click"]) {
      probe.addEventListener(type, () => probe.heard.push(type));
    }
  });

  await act();
  return tab.run(() => {
    const { heard } = probe;
    probe.remove();
    return heard;
  });
}

test("only a press in the same place, within half a second, is kept from the page", () =>
  inChromium(async browser => {
    const tab = await openPhone(browser, 390, 844);
    const all = ["pointerdown", "mousedown", "click"];
    for (const press of [tap, mouseClick]) {
      for (const closing of [closings[1], closings[2], closings[6]]) {
        const { place, time } = await close(tab, press, closing);
        const heard = (below, gap) =>
          reachesPage(tab, () => press(tab, { x: place.x, y: place.y + below }, time + gap));
        assert.deepEqual(await heard(0, 0), []);
        assert.deepEqual(await heard(20, 200), []);
        assert.deepEqual(await heard(80, 300), all);
        assert.deepEqual(await heard(0, 490), []);
        assert.deepEqual(await reachesPage(tab, async () => {
          await tab.run(() => probe.focus());
          await pressEnter(tab);
        }), ["click"]);
        assert.deepEqual(await heard(0, 510), all);
      }
    }
  }));

test("a double tap that leaves a dialog open counts twice", () =>
  inChromium(async browser => {
    const tab = await openPhone(browser, 390, 844);
    await tab.click("Next", "Hair", "Barber's guards");
    await settle(tab);
    const box = await tab.run(() => document.querySelector("dialog input").getBoundingClientRect().toJSON());
    const place = { x: box.x + 8, y: box.y + 8 }, time = Date.now();
    for (const [gap, unticked] of [[0, ["#½ (1.5 mm)"]], [150, []]]) {
      await tap(tab, place, time + gap);
      assert.deepEqual(await texts(tab, "dialog label:has(:not(:checked))"), unticked);
    }
  }));
