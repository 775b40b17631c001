#!/usr/bin/env node
// Every picture comes back by itself after the browser resets its graphics.
import assert from "node:assert/strict";
import { setTimeout as sleep } from "node:timers/promises";
import { until, withGame } from "./support/browser.mjs";

// This runs in the page. It gives the mean red, green, blue and opacity of 20 by 20 parts of each
// canvas, or of a saved picture. It reads a copy, since reading a canvas can take it off the GPU.
async function measure(saved) {
  const pictures = saved
    ? [await createImageBitmap(new Blob([Uint8Array.from(atob(saved), (c) => c.charCodeAt(0))]))]
    : [...document.querySelectorAll("canvas")];

  return pictures.map((picture) => {
    const { width, height } = picture;
    const pen = new OffscreenCanvas(width, height).getContext("2d", { willReadFrequently: true });
    pen.drawImage(picture, 0, 0);
    const bytes = pen.getImageData(0, 0, width, height).data;
    const sums = new Array(20 * 20 * 4).fill(0);
    for (let y = 0; y < height; y++) {
      for (let x = 0; x < width; x++) {
        const part = Math.floor((y * 20) / height) * 20 + Math.floor((x * 20) / width);
        for (let c = 0; c < 4; c++) sums[part * 4 + c] += bytes[(y * width + x) * 4 + c];
      }
    }

    return sums.map((sum) => (sum * 400) / (width * height));
  });
}

// A GPU and a processor smooth edges a little differently, so a mean may be off by 3 in 255.
const looksLike = (one, other) => one.every((level, at) => Math.abs(level - other[at]) <= 3);

const isPainted = (picture) => picture.some((level) => level > 0);

// Waits until this many canvases are painted and the boat has stopped, and measures them.
async function settle(tab, count) {
  let last = [];
  await until(`${count} pictures are painted and still`, async () => {
    const before = JSON.stringify(last);
    await sleep(700);
    last = await tab.run(measure);
    return last.length === count && last.every(isPainted) && JSON.stringify(last) === before;
  });

  return last;
}

// Returns once the page has heard that its pictures are gone.
async function reset(tab) {
  await tab.run(() => {
    window.isLost = false;
    addEventListener("contextlost", () => (window.isLost = true), { capture: true, once: true });
  });

  await tab.crashGpu();
  await until("the graphics are lost", () => tab.run(() => window.isLost));
}

async function expectPictures(tab, expected) {
  await until("every picture is back", async () => {
    const now = await tab.run(measure);
    return now.length === expected.length && now.every((it, at) => looksLike(it, expected[at]));
  });
}

// Resets the graphics on a page of this many canvases, and returns them as they were.
async function expectRecovery(tab, count) {
  const logbook = () => tab.run(() => localStorage.getItem("logbook"));
  const [pictures, voyage] = [await settle(tab, count), await logbook()];
  await reset(tab);
  await expectPictures(tab, pictures);
  assert.equal(await logbook(), voyage);
  return pictures;
}

async function expectSaved(tab, chart) {
  const [saved] = await tab.run(measure, await tab.takeDownload());
  assert(looksLike(saved, chart), "The saved picture isn't the chart.");
}

// The search page has the map and the manifest's seven pictures, and a close-up makes nine.
await withGame(async (tab) => {
  await tab.click("Tow a search line");
  await tab.click("Next echo");
  await expectRecovery(tab, 9);
  assert.equal(await tab.run(() => document.querySelector("#towing-left").textContent), "810 m");

  await tab.click("Draw the chart");
  await tab.click("End the search");
  const [chart] = await expectRecovery(tab, 1);
  await tab.click("Save the chart as a picture");
  await expectSaved(tab, chart);
});

// Whatever is on the page, and whatever is going on, a reset ends in the pictures that a page which
// has had none would show.
await withGame(async (tab) => {
  // The boat is under way, and the close-up is first painted while the graphics are gone.
  await settle(tab, 8);
  await tab.click("Tow a search line");
  await reset(tab);
  await tab.click("Next echo");
  const recovered = await settle(tab, 9);
  await tab.reload();
  await tab.click("Study contact 1");
  await expectPictures(tab, recovered);

  await tab.click("Dive on it");
  await expectRecovery(tab, 10);
  await tab.click("Back aboard");

  // She saves the chart before the page can have heard of the reset, and before it has recovered.
  await tab.click("Draw the chart");
  await tab.click("End the search");
  const [chart] = await settle(tab, 1);
  for (const interrupt of [tab.crashGpu, () => reset(tab)]) {
    await interrupt();
    await tab.click("Save the chart as a picture");
    await expectSaved(tab, chart);
    await expectPictures(tab, [chart]);
  }

  // An old chart opens over the next wreck's search.
  await tab.click("Sail to the next wreck");
  await tab.click("Atlas");
  await tab.click("Santa Marisol: see the chart of wreck 1");
  await expectRecovery(tab, 9);
  await reset(tab);
  await tab.click("Save as a picture");
  await expectSaved(tab, chart);
});
