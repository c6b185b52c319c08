// Reads the lettering in a saved card. A spy notes each line that the page paints, and the file's
// pixels then have to show that line, so one that's cut off, painted over or too faint isn't read.
import assert from "node:assert/strict";

export function noteLettering() {
  const { fillText } = CanvasRenderingContext2D.prototype;
  CanvasRenderingContext2D.prototype.fillText = function (text, x, y, maxWidth) {
    const { font, textAlign, fillStyle } = this;
    (this.canvas.lines ??= []).push({ text, x, y, maxWidth, font, textAlign, fillStyle });
    fillText.apply(this, arguments);
  };

  // Setting a canvas's height wipes it.
  const height = Object.getOwnPropertyDescriptor(HTMLCanvasElement.prototype, "height");
  Object.defineProperty(HTMLCanvasElement.prototype, "height", {
    ...height,
    set(value) {
      this.lines = [];
      height.set.call(this, value);
    },
  });
}

// Runs in the page. It paints each line again by itself, as a stencil to lay over the picture.
async function measureLines(base64) {
  const bytes = Uint8Array.from(atob(base64), letter => letter.charCodeAt(0));
  const bitmap = await createImageBitmap(new Blob([bytes]));
  const [picture, stencil] = [0, 1].map(() =>
    new OffscreenCanvas(bitmap.width, bitmap.height).getContext("2d", { willReadFrequently: true })
  );

  picture.drawImage(bitmap, 0, 0);
  const light = (pixels, at) => [0.2126, 0.7152, 0.0722].reduce(
    (sum, weight, part) => sum + weight * ((pixels[at + part] / 255 + 0.055) / 1.055) ** 2.4,
    0.05,
  );

  return document.querySelector("#card").lines.map(line => {
    stencil.reset();
    Object.assign(stencil, { font: line.font, textAlign: line.textAlign });
    stencil.fillText(line.text, line.x, line.y, line.maxWidth);
    const ink = stencil.measureText(line.text);
    const squeeze = Math.min(1, line.maxWidth / ink.width);
    const left = Math.floor(line.x - ink.actualBoundingBoxLeft * squeeze);
    const right = Math.ceil(line.x + ink.actualBoundingBoxRight * squeeze);
    const top = Math.floor(line.y - ink.actualBoundingBoxAscent);
    const bottom = Math.ceil(line.y + ink.actualBoundingBoxDescent);
    const [seen, shape] = [picture, stencil].map(
      pen => pen.getImageData(left, top, right - left, bottom - top).data
    );

    // Pixels at a letter's edge are neither.
    const strokes = [], ground = [];
    for (let at = 0; at < seen.length; at += 4) {
      if (shape[at + 3] === 255) strokes.push(light(seen, at));
      if (shape[at + 3] === 0) ground.push(light(seen, at));
    }

    // This is WCAG's ratio, between the stroke and the ground that are most alike.
    const contrast = Math.max(
      Math.min(...strokes) / Math.max(...ground),
      Math.min(...ground) / Math.max(...strokes),
    );

    const isInside = left >= 0 && top >= 0 && right <= bitmap.width && bottom <= bitmap.height;
    const size = Number(line.font.match(/([\d.]+)px/)[1]);
    return { ...line, size, squeeze, isInside, contrast: strokes.length > 0 ? contrast : 1 };
  });
}

// Saves the card, and returns its large, middling and small lettering.
export async function readCard(tab, code) {
  const png = await tab.saveCard(code);
  const lines = await tab.run(measureLines, png.toString("base64"));
  for (const { text, isInside, contrast, squeeze } of lines) {
    assert.ok(isInside, `"${text}" runs off the card`);
    assert.ok(contrast >= 3, `"${text}" can't be made out: its contrast is ${contrast}`);
    assert.ok(squeeze >= 0.8, `"${text}" is squeezed to ${squeeze} of its width`);
    assert.doesNotMatch(text, /^(mm|no)\b/, "a unit is parted from its number");
  }

  const paragraphs = joinWrapped(lines);
  return {
    large: inRows(paragraphs.filter(({ size }) => size >= 34)),
    middling: paragraphs.filter(({ size }) => size >= 28 && size < 34).map(({ text }) => text),
    small: inRows(paragraphs.filter(({ size }) => size >= 22 && size < 28)),
  };
}

function joinWrapped(lines) {
  const paragraphs = [];
  for (const [i, line] of lines.entries()) {
    const text = line.text.replaceAll("\u00a0", " "), above = lines[i - 1];
    const goesOn = above?.font === line.font && above.x === line.x && line.y > above.y;
    if (goesOn) paragraphs.at(-1).text += ` ${text}`;
    else paragraphs.push({ ...line, text });
  }

  return paragraphs;
}

// From the top down, with those that start on one line joined from left to right.
function inRows(paragraphs) {
  const placed = paragraphs.toSorted((a, b) => a.y - b.y || a.x - b.x);
  const rows = Map.groupBy(placed, ({ y }) => y).values();
  return [...rows].map(row => row.map(({ text }) => text).join(" | "));
}
