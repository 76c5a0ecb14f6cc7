#!/usr/bin/env node
// Kills Chromium soon after a change, and sees that the built page still has it.
import assert from "node:assert/strict";
import { withChromium } from "./support/chromium.mjs";

// Waits for the saved song to come back, and for changes to reach the disk, and then describes it.
async function settledSong() {
  const tempo = await controls.find("Tempo");
  await controls.wait(2);
  const pads = [...document.querySelectorAll(".pad:not(.vacant)")];
  return `${tempo.value}: ${pads.map((it) => it.ariaLabel + it.textContent)}`;
}

await withChromium(process.env.SITE, async (browser) => {
  const tab = await browser.open("/#90-50");
  await tab.run(async () => {
    for (const pad of ["Clap 1", "Clap 2", "Clap 3"]) {
      await controls.press(pad);
      await controls.wait(3); // Chromium writes out the first change within 5 s, and later ones seldom.
    }
  });
  assert.equal(await tab.run(settledSong), "90: Clap 1,Clap 2,Clap 3");

  await browser.crash();
  const reopened = await browser.open("/");
  assert.equal(await reopened.run(settledSong), "90: Clap 1,Clap 2,Clap 3");
});
