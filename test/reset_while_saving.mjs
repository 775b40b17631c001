#!/usr/bin/env node
// A chart that's saved in the middle of a reset is whole, and so is one from the atlas.
import { withGame } from "./support/browser.mjs";
import { expectPictures, expectRecovery, expectSaved, reset, settle } from "./support/pictures.mjs";

await withGame(async (tab) => {
  // With a dive, the chart has a picture of the find.
  await tab.click("Next echo");
  await tab.click("Dive on it");
  await tab.click("Back aboard");

  // She saves the chart before the page can have heard of the reset, and before it has recovered.
  await tab.click("Draw the chart");
  await tab.click("End the search");
  const [chart] = await settle(tab, 1);
  for (const interrupt of [tab.crashGpu, () => reset(tab)]) {
    await interrupt();
    await tab.click("Save the chart as a picture");
    await expectSaved(tab, chart);
    await expectPictures(tab, [chart]);
  }

  // An old chart opens over the next wreck's search.
  await tab.click("Sail to the next wreck");
  await tab.click("Atlas");
  await tab.click("Santa Marisol: see the chart of wreck 1");
  await expectRecovery(tab, 9);
  await reset(tab);
  await tab.click("Save as a picture");
  await expectSaved(tab, chart);
});
