#!/usr/bin/env node
// Opens the built site in a browser that has WebGL, and won't give it to the page at first.
import assert from "node:assert/strict";
import { eventually } from "./support/chromium.mjs";
import { scenario, shows, undisturbed } from "./support/graphics.mjs";

function refuseAtFirst() {
  graphics.isRefused = true;
}

function allowWebGL(tab) {
  return tab.run(() => void (graphics.isRefused = false));
}

function explanation(tab) {
  return tab.run(() => document.querySelector(".no-picture")?.textContent);
}

scenario("a page that opens while WebGL is refused says so, and gets its head later", async tab => {
  await tab.click("Style", "Buzz cut", "Card");
  await shows(tab, undisturbed.noHead);
  const meanwhile = await explanation(tab);
  await allowWebGL(tab);
  await shows(tab, undisturbed.buzz);
  assert.equal(await explanation(tab), undefined);
  assert.match(meanwhile, /can't be drawn just now/);
}, refuseAtFirst);

scenario("the gallery comes too, however often WebGL is refused before it's given", async tab => {
  await tab.click("Style", "Buzz cut");
  await eventually(async () => assert.ok(await tab.run(() => graphics.refusals >= 3)));
  await allowWebGL(tab);
  await shows(tab, undisturbed.gallery);
}, refuseAtFirst);
