// What the tests of lost graphics share. A browser can take the graphics card away at any moment,
// as a phone does from a tab that's in the background. Afterward, every picture has to match one
// from a browser where that never happened.
import assert from "node:assert/strict";
import { test } from "node:test";
import { eventually, inChromium, withoutWebGL } from "./chromium.mjs";

// A spy that lets a test lose the page's WebGL context, and refuse it another.
function holdGraphics() {
  const { getContext } = OffscreenCanvas.prototype;
  const contexts = [];
  window.graphics = {
    isRefused: false,
    refusals: 0,
    losesAtNextDraw: false,
    lose() {
      const gl = contexts.at(-1);
      gl.getExtension("WEBGL_lose_context").loseContext();
      return gl.isContextLost();
    },
  };

  OffscreenCanvas.prototype.getContext = function () {
    if (graphics.isRefused) {
      graphics.refusals += 1;
      return null;
    }

    contexts.push(getContext.apply(this, arguments));
    return contexts.at(-1);
  };

  const { drawElements } = WebGL2RenderingContext.prototype;
  WebGL2RenderingContext.prototype.drawElements = function () {
    if (graphics.losesAtNextDraw) graphics.losesAtNextDraw = !graphics.lose();
    drawElements.apply(this, arguments);
  };
}

// A digest of each canvas, once there have been frames enough to paint the whole gallery.
export function pictures(tab) {
  return tab.run(async () => {
    for (let frame = 0; frame < 12; frame++) await new Promise(requestAnimationFrame);
    const digests = {};
    for (const [place, canvas] of document.querySelectorAll("canvas").entries()) {
      const bytes = new TextEncoder().encode(canvas.toDataURL());
      const digest = new Uint32Array(await crypto.subtle.digest("SHA-256", bytes));
      digests[canvas.id || `style ${place}`] = digest[0];
    }

    return digests;
  });
}

export function shows(tab, expected) {
  return eventually(async () => assert.deepEqual(await pictures(tab), expected));
}

export const undisturbed = {};
await inChromium(async browser => {
  const tab = await browser.open("/");
  await tab.click("Next");
  for (const [name, style] of [["quiff", "Quiff"], ["buzz", "Buzz cut"]]) {
    await tab.click("Style", style, "Card");
    undisturbed[name] = await pictures(tab);
  }

  await tab.click("Style");
  undisturbed.gallery = await pictures(tab);

  const plain = await browser.open("/", withoutWebGL);
  await plain.click("Next", "Buzz cut", "Card");
  undisturbed.noHead = await pictures(plain);
});

assert.notEqual(undisturbed.quiff.head, undisturbed.buzz.head);
assert.notEqual(undisturbed.quiff.card, undisturbed.buzz.card);

export function scenario(title, steps, ...spies) {
  test(title, () => inChromium(async browser => {
    const tab = await browser.open("/", holdGraphics, ...spies);
    await tab.click("Next");
    await steps(tab);
  }));
}

export async function openQuiffCard(tab) {
  await tab.click("Style", "Quiff", "Card");
  await shows(tab, undisturbed.quiff);
}

export async function openGallery(tab) {
  await tab.click("Style", "Buzz cut");
  await shows(tab, undisturbed.gallery);
}
