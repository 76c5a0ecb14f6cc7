#!/usr/bin/env node
// Plays the built page in a hidden tab, on the real clock, since Chromium slows such a tab's timers.
import assert from "node:assert/strict";
import { setTimeout as sleep } from "node:timers/promises";
import { withChromium } from "./support/chromium.mjs";

// Plays a song at 180 beats a minute, where six passes take 8 seconds.
async function expectKeepsTime(song, buttons) {
  await withChromium(process.env.SITE, async (browser) => {
    const tab = await browser.open(`/#${song}`);
    await tab.press(...buttons);
    await tab.hide();
    assert.equal(await tab.run(() => document.visibilityState), "hidden");
    const first = await tab.readPass();
    await sleep(8000);

    // Slowed timers get through two at most. A busy machine may stall for some of the rest.
    const passes = (await tab.readPass()) - first;
    assert(passes >= 4, `after ${buttons}, a hidden tab played ${passes} of 6 silent passes`);
  });
}

// The only hit is in the eighth pass, and then there's none at all.
await expectKeepsTime("180-50-112_0_o88", ["Play"]);
await expectKeepsTime("180-50", ["Play", "Stop", "Play", "Next pass"]);
