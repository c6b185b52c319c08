#!/usr/bin/env node
// A phone that's asleep runs no timers, and wakes to a later date. A page test's clock can't jump.
import assert from "node:assert/strict";
import { test } from "node:test";
import { eventually, inChromium, withoutWebGL } from "./support/chromium.mjs";

function holdDate() {
  const { now } = Date;
  window.hoursAsleep = 0;
  Date.now = () => now() + hoursAsleep * 3_600_000;
}

function judgement(tab) {
  return tab.run(() => [...document.querySelectorAll("#card, .verdict")].map(it => it.tagName));
}

test("a card that's open when the phone goes to sleep has gone when it wakes next day", () =>
  inChromium(async browser => {
    const tab = await browser.open("/", holdDate, withoutWebGL);
    await tab.click("Next", "Card");
    await eventually(async () => assert.deepEqual(await judgement(tab), ["CANVAS", "P"]));
    await tab.run(() => void (hoursAsleep = 13));
    await eventually(async () => assert.deepEqual(await judgement(tab), []));
    await tab.click("Next", "Card");
    await eventually(async () => assert.deepEqual(await judgement(tab), ["CANVAS", "P"]));
  }));
