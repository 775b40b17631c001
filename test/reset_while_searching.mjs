#!/usr/bin/env node
// A reset in the middle of a search ends in the pictures of a page that has had none.
import { withGame } from "./support/browser.mjs";
import { expectPictures, expectRecovery, reset, settle } from "./support/pictures.mjs";

await withGame(async (tab) => {
  await settle(tab, 8);
  await tab.click("Tow a search line");
  await tab.click("Next echo");
  const undisturbed = await settle(tab, 9);
  await tab.run(() => localStorage.clear());
  await tab.reload();

  // The boat is under way, and the close-up is first painted while the graphics are gone.
  await settle(tab, 8);
  await tab.click("Tow a search line");
  await reset(tab);
  await tab.click("Next echo");
  await expectPictures(tab, undisturbed);

  await tab.click("Dive on it");
  await expectRecovery(tab, 10);
});
