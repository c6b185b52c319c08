#!/usr/bin/env node
// Crashes Chromium's graphics process, which loses WebGL and also wipes every canvas.
import assert from "node:assert/strict";
import { eventually } from "./support/chromium.mjs";
import { openGallery, openQuiffCard, scenario, shows, undisturbed } from "./support/graphics.mjs";

async function crashDriver(tab) {
  await tab.run(() => addEventListener("contextlost", () => graphics.wasWiped = true, true));
  await tab.browser.send("Browser.crashGpuProcess");
  await eventually(async () => assert.ok(await tab.run(() => graphics.wasWiped)));
}

scenario("the mirror and the card come back after the graphics driver crashes", async tab => {
  await openQuiffCard(tab);
  await crashDriver(tab);
  await shows(tab, undisturbed.quiff);
});

scenario("the gallery comes back after the graphics driver crashes", async tab => {
  await openGallery(tab);
  await crashDriver(tab);
  await shows(tab, undisturbed.gallery);
});
