#!/usr/bin/env node
// Takes WebGL away from the built site. A page test can't reach the context.
import assert from "node:assert/strict";
import {
  openGallery, openQuiffCard, pictures, scenario, shows, undisturbed,
} from "./support/graphics.mjs";

async function loseWebGL(tab, { isRefused = false } = {}) {
  await setGraphics(tab, { isRefused });
  assert.ok(await tab.run(() => graphics.lose()));
}

function setGraphics(tab, settings) {
  return tab.run(settings => void Object.assign(graphics, settings), settings);
}

function isExplained(tab) {
  return tab.run(() => document.querySelector(".no-picture") !== null);
}

scenario("after WebGL is lost, the mirror and the card show the cut that's chosen now", async tab => {
  await openQuiffCard(tab);
  await loseWebGL(tab);
  await shows(tab, undisturbed.quiff);
  await tab.click("Style", "Buzz cut", "Card");
  await shows(tab, undisturbed.buzz);

  // The cut doesn't change this time, and still has to be loaded again.
  await loseWebGL(tab);
  await tab.click("Finish", "Card");
  await shows(tab, undisturbed.buzz);
});

scenario("a card that's being painted when WebGL is lost is painted again", async tab => {
  await openGallery(tab);
  await setGraphics(tab, { losesAtNextDraw: true });
  await tab.click("Card");
  await shows(tab, undisturbed.buzz);
  assert.equal(await tab.run(() => graphics.losesAtNextDraw), false);
});

scenario("while WebGL is refused there's no old head, and afterward there's the new one", async tab => {
  await openQuiffCard(tab);
  await loseWebGL(tab, { isRefused: true });
  await tab.click("Style", "Buzz cut", "Card");
  await shows(tab, undisturbed.noHead);
  assert.ok(await isExplained(tab));
  await setGraphics(tab, { isRefused: false });
  await shows(tab, undisturbed.buzz);
  assert.ok(!await isExplained(tab));
});

scenario("a card that's refused WebGL leaves no gap, and the gallery waits for it", async tab => {
  await openGallery(tab);
  await loseWebGL(tab, { isRefused: true });
  await tab.click("Card");
  await shows(tab, undisturbed.noHead);
  await tab.click("Style");
  await pictures(tab);
  await setGraphics(tab, { isRefused: false });
  await shows(tab, undisturbed.gallery);
});
