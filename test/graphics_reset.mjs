#!/usr/bin/env node
// Every picture comes back by itself after the browser resets its graphics.
import assert from "node:assert/strict";
import { withGame } from "./support/browser.mjs";
import { expectRecovery, expectSaved } from "./support/pictures.mjs";

// The search page has the map and the manifest's seven pictures, and a close-up makes nine.
await withGame(async (tab) => {
  await tab.click("Tow a search line");
  await tab.click("Next echo");
  await expectRecovery(tab, 9);
  assert.equal(await tab.run(() => document.querySelector("#towing-left").textContent), "810 m");

  await tab.click("Draw the chart");
  await tab.click("End the search");
  const [chart] = await expectRecovery(tab, 1);
  await tab.click("Save the chart as a picture");
  await expectSaved(tab, chart);

  // The last wreck's search line doesn't come back on the next one's map.
  await tab.click("Sail to the next wreck");
  await expectRecovery(tab, 8);
});
