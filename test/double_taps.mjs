#!/usr/bin/env node
// A second tap where a dialog has just been. Where that lands depends on the layout, and what it
// does there on the browser, so this drives the built site.
import assert from "node:assert/strict";
import { test } from "node:test";
import { inChromium } from "./support/chromium.mjs";
import {
  assertCardHas, isHairGiven, lengths, openPhone, placeOf, settle, tap, texts,
} from "./support/touch.mjs";

async function tapTwice(tab, place, gap = 150) {
  const time = Date.now();
  await tap(tab, place, time);
  await tap(tab, place, time + gap);
}

async function typeCodes(tab, ...codes) {
  await settle(tab);
  await tab.run(codes => document.querySelectorAll("dialog input").forEach((field, i) => {
    field.value = codes[i];
    field.dispatchEvent(new Event("input", { bubbles: true }));
  }), codes);
}

function inAFortnight() {
  const { now } = Date;
  Date.now = () => now() + 14 * 86_400_000;
}

test("a double tap on Restore the cut leaves the hair that the code gives", () =>
  inChromium(async browser => {
    const tab = await openPhone(browser, 390, 844);
    await tab.run(inAFortnight);
    await tab.click("Enter code");
    await typeCodes(tab, "M7Z-NA2-22K", "G753-2TVG-4WX");
    await tapTwice(tab, await placeOf(tab, "Restore the cut"));
    assert.deepEqual(await lengths(tab), ["45 mm", "10 mm", "6 mm", "10 mm"]);
    assert.deepEqual(await texts(tab, "label:has([name=last-fade]:checked)"), ["Mid"]);
    assert.match((await texts(tab, ".desk > footer p"))[0], /^Estimated from your card of 1 March 2027/);
    assert.deepEqual(await texts(tab, ".verdict"), []);
    await tab.click("Next");
    await settle(tab);
    assert.deepEqual(await texts(tab, ".verdict"), ["This cut needs 5 weeks of growth"]);
  }));

test("a double tap on Cancel chooses no beard, and a tap there a second later does", () =>
  inChromium(async browser => {
    for (const [gap, beard, code] of [
      [150, "Leave as it is", "F7Z-M22-22Z"],
      [1000, "Clipper #5 (16 mm), with natural edges", "F7A-M22-22V"],
    ]) {
      const tab = await openPhone(browser, 360, 740);
      await tab.slide("Beard", 16);
      await tab.click("Beard", "Enter code");
      await tapTwice(tab, await placeOf(tab, "Cancel"), gap);
      await assertCardHas(tab, `Beard: ${beard}`, `Code: ${code}`);
    }
  }));

test("a double tap on Start again doesn't give the new customer's hair", () =>
  inChromium(async browser => {
    const tab = await openPhone(browser, 768, 1024);
    await tab.click("New customer");
    await tapTwice(tab, await placeOf(tab, "Start again"));
    assert.deepEqual([await lengths(tab), await isHairGiven(tab)], [["60 mm", "25 mm", "10 mm"], false]);
  }));
