// Compares what the page's canvases show, before and after the browser resets its graphics.
import assert from "node:assert/strict";
import { setTimeout as sleep } from "node:timers/promises";
import { until } from "./browser.mjs";

// This runs in the page. It gives the mean red, green, blue and opacity of 20 by 20 parts of each
// canvas, or of a saved picture. It reads a copy, since reading a canvas can take it off the GPU.
async function measure(saved) {
  const pictures = saved
    ? [await createImageBitmap(new Blob([Uint8Array.from(atob(saved), (c) => c.charCodeAt(0))]))]
    : [...document.querySelectorAll("canvas")];

  return pictures.map((picture) => {
    const { width, height } = picture;
    const pen = new OffscreenCanvas(width, height).getContext("2d", { willReadFrequently: true });
    pen.drawImage(picture, 0, 0);
    const bytes = pen.getImageData(0, 0, width, height).data;
    const sums = new Array(20 * 20 * 4).fill(0);
    for (let y = 0; y < height; y++) {
      for (let x = 0; x < width; x++) {
        const part = Math.floor((y * 20) / height) * 20 + Math.floor((x * 20) / width);
        for (let c = 0; c < 4; c++) sums[part * 4 + c] += bytes[(y * width + x) * 4 + c];
      }
    }

    return sums.map((sum) => (sum * 400) / (width * height));
  });
}

// A GPU and a processor smooth edges a little differently, so a mean may be off by 3 in 255.
function looksLike(one, other) {
  return one.every((level, at) => Math.abs(level - other[at]) <= 3);
}

const isPainted = (picture) => picture.some((level) => level > 0);

// For a failure's message, which has to tell a lost picture from one that's shaded differently.
function describe(pictures, expected) {
  if (pictures.length !== expected.length) return `The page has ${pictures.length} canvases.`;
  return pictures.map((picture, index) => {
    if (!isPainted(picture)) return `Picture ${index + 1} is blank.`;
    const gaps = picture.map((level, at) => Math.abs(level - expected[index][at]));
    const widest = Math.max(...gaps);
    const part = Math.floor(gaps.indexOf(widest) / 4);
    const place = `column ${part % 20}, row ${Math.floor(part / 20)}`;
    return `Picture ${index + 1} is off by up to ${widest.toFixed(1)}, in ${place}.`;
  }).join(" ");
}

// Waits until this many canvases are painted and the boat has stopped, and measures them.
export async function settle(tab, count) {
  let last = [];
  await until(`${count} pictures are painted and still`, async () => {
    const before = JSON.stringify(last);
    await sleep(500);
    for (let frame = 0; frame < 3; frame++) await tab.run(() => new Promise(requestAnimationFrame));
    last = await tab.run(measure);
    return last.length === count && last.every(isPainted) && JSON.stringify(last) === before;
  });

  return last;
}

// Returns once the page has heard that its pictures are gone.
export async function reset(tab) {
  await tab.run(() => {
    window.isLost = false;
    addEventListener("contextlost", () => (window.isLost = true), { capture: true, once: true });
  });

  await tab.crashGpu();
  await until("the graphics are lost", () => tab.run(() => window.isLost));
}

export async function expectPictures(tab, expected) {
  let now;
  await until("every picture is back", async () => {
    now = await tab.run(measure);
    return now.length === expected.length && now.every((it, at) => looksLike(it, expected[at]));
  }, () => describe(now, expected));
}

// Resets the graphics on a page of this many canvases, and returns them as they were.
export async function expectRecovery(tab, count) {
  const logbook = () => tab.run(() => localStorage.getItem("logbook"));
  const [pictures, voyage] = [await settle(tab, count), await logbook()];
  await reset(tab);
  await expectPictures(tab, pictures);
  assert.equal(await logbook(), voyage);
  return pictures;
}

export async function expectSaved(tab, chart) {
  const [saved] = await tab.run(measure, await tab.takeDownload());
  assert(looksLike(saved, chart), `The saved chart is wrong. ${describe([saved], [chart])}`);
}
