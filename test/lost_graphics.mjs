#!/usr/bin/env node
// A browser can take the graphics card away at any moment, as a phone does from a tab that's in
// the background. Afterward, every picture has to match one from a browser where that never
// happened. A page test can't reach the WebGL context, so this drives the built site.
import assert from "node:assert/strict";
import { test } from "node:test";
import { eventually, inChromium } from "./support/chromium.mjs";

// A spy that lets a test lose the page's WebGL context.
function holdGraphics() {
  const { getContext } = OffscreenCanvas.prototype;
  const contexts = [];
  window.graphics = {
    lose() {
      const gl = contexts.at(-1);
      gl.getExtension("WEBGL_lose_context").loseContext();
      return gl.isContextLost();
    },
  };

  OffscreenCanvas.prototype.getContext = function () {
    contexts.push(getContext.apply(this, arguments));
    return contexts.at(-1);
  };
}

// A digest of each canvas, once there have been frames enough to paint the whole gallery.
function pictures(tab) {
  return tab.run(async () => {
    for (let frame = 0; frame < 12; frame++) await new Promise(requestAnimationFrame);
    const digests = {};
    for (const [place, canvas] of document.querySelectorAll("canvas").entries()) {
      const bytes = new TextEncoder().encode(canvas.toDataURL());
      const digest = new Uint32Array(await crypto.subtle.digest("SHA-256", bytes));
      digests[canvas.id || `style ${place}`] = digest[0];
    }

    return digests;
  });
}

function shows(tab, expected) {
  return eventually(async () => assert.deepEqual(await pictures(tab), expected));
}

const undisturbed = {};
await inChromium(async browser => {
  const tab = await browser.open("/");
  for (const [name, style] of [["quiff", "Quiff"], ["buzz", "Buzz cut"]]) {
    await tab.click("Style", style, "Card");
    undisturbed[name] = await pictures(tab);
  }

  await tab.click("Style");
  undisturbed.gallery = await pictures(tab);
});

assert.notEqual(undisturbed.quiff.head, undisturbed.buzz.head);
assert.notEqual(undisturbed.quiff.card, undisturbed.buzz.card);

// Each test starts with the card for a quiff.
function scenario(title, steps) {
  test(title, () => inChromium(async browser => {
    const tab = await browser.open("/", holdGraphics);
    await tab.click("Style", "Quiff", "Card");
    await shows(tab, undisturbed.quiff);
    await steps(tab, browser);
  }));
}

scenario("after WebGL is lost, the mirror and the card show the cut that's chosen now", async tab => {
  assert.ok(await tab.run(() => graphics.lose()));
  await shows(tab, undisturbed.quiff);
  await tab.click("Style", "Buzz cut", "Card");
  await shows(tab, undisturbed.buzz);

  // The cut doesn't change this time, and still has to be loaded again.
  assert.ok(await tab.run(() => graphics.lose()));
  await tab.click("Finish", "Card");
  await shows(tab, undisturbed.buzz);
});

// This wipes every canvas as well, and nobody touches the page afterward.
scenario("the mirror and the card come back after the graphics driver crashes", async (tab, browser) => {
  await crashDriver(tab, browser);
  await shows(tab, undisturbed.quiff);
});

scenario("the gallery comes back after the graphics driver crashes", async (tab, browser) => {
  await tab.click("Style", "Buzz cut");
  await shows(tab, undisturbed.gallery);
  await crashDriver(tab, browser);
  await shows(tab, undisturbed.gallery);
});

async function crashDriver(tab, browser) {
  await tab.run(() => addEventListener("contextlost", () => graphics.wasWiped = true, true));
  await browser.send("Browser.crashGpuProcess");
  await eventually(async () => assert.ok(await tab.run(() => graphics.wasWiped)));
}
