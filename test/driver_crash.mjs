#!/usr/bin/env node
// Crashes Chromium's graphics process, which loses WebGL and also wipes every canvas.
import assert from "node:assert/strict";
import { eventually } from "./support/chromium.mjs";
import { openGallery, openQuiffCard, scenario, shows, undisturbed } from "./support/graphics.mjs";

async function crashDriver(tab) {
  await tab.run(() => addEventListener("contextlost", () => graphics.wasWiped = true, true));
  await tab.browser.send("Browser.crashGpuProcess");
  await eventually(async () => assert.ok(await tab.run(() => graphics.wasWiped)));
}

scenario("the mirror and the card come back after the graphics driver crashes", async tab => {
  await openQuiffCard(tab);
  await crashDriver(tab);
  await shows(tab, undisturbed.quiff);
});

// Presses Save picture as the card hears each of these events, and keeps whatever is downloaded.
function saveDuring(events) {
  const { createObjectURL } = URL;
  graphics.saved = [];
  URL.createObjectURL = file => (graphics.saved.push(file), createObjectURL(file));
  for (const name of events) {
    addEventListener(name, event => {
      if (event.target.id === "card") document.querySelector(".actions .primary").click();
    }, true);
  }
}

// Whether each picture that was saved is painted all over.
function arePainted() {
  return Promise.all(graphics.saved.map(async file => {
    const picture = await createImageBitmap(file);
    const canvas = Object.assign(document.createElement("canvas"), {
      width: picture.width,
      height: picture.height,
    });

    const pen = canvas.getContext("2d", { willReadFrequently: true });
    pen.drawImage(picture, 0, 0);
    const { data } = pen.getImageData(0, 0, picture.width, picture.height);
    return data.every((byte, at) => at % 4 !== 3 || byte === 255);
  }));
}

scenario("a card that a crash has wiped isn't saved, and he's told", async tab => {
  await openQuiffCard(tab);
  await tab.run(saveDuring, ["contextlost"]);
  await crashDriver(tab);

  // The notice may have gone by the time that the card is painted again.
  await eventually(async () => {
    assert.match(await tab.run(() => document.body.innerText), /The picture couldn't be saved/);
  });

  await shows(tab, undisturbed.quiff);
  assert.deepEqual(await tab.run(arePainted), []);
  await tab.click("Save picture");
  assert.deepEqual(await tab.run(arePainted), [true]);
});

scenario("whenever Save picture is pressed around a crash, what's saved is whole", async tab => {
  await openQuiffCard(tab);
  await tab.run(saveDuring, ["contextlost", "contextrestored"]);
  await tab.click("Save picture");
  await crashDriver(tab);
  for (let press = 0; press < 4; press++) await tab.click("Save picture");
  await shows(tab, undisturbed.quiff);
  await tab.click("Save picture");
  const saved = await tab.run(arePainted);
  assert.ok(saved.length >= 2 && !saved.includes(false), `painted: ${saved}`);
});

scenario("the gallery comes back after the graphics driver crashes", async tab => {
  await openGallery(tab);
  await crashDriver(tab);
  await shows(tab, undisturbed.gallery);
});
