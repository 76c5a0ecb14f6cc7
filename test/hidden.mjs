#!/usr/bin/env node
// Plays the built page in a hidden tab, on the real clock, since Chromium slows such a tab's timers.
import assert from "node:assert/strict";
import { readFile } from "node:fs/promises";
import { setTimeout as sleep } from "node:timers/promises";
import { withChromium } from "./support/chromium.mjs";

const prelude = await readFile(new URL("support/controls.js", import.meta.url), "utf8");
const readPass = async () => Number((await controls.find("Pass")).value);

// Plays a song at 180 beats a minute, where six passes take 8 seconds.
async function expectKeepsTime(song, buttons) {
  await withChromium(process.env.SITE, async (browser) => {
    const tab = await browser.open(`/#${song}`, { prelude });
    for (const button of buttons) {
      await tab.run(async (label) => (await controls.find(label)).click(), button);
    }

    await tab.hide();
    assert.equal(await tab.run(() => document.visibilityState), "hidden");
    const first = await tab.run(readPass);
    await sleep(8000);

    // Slowed timers get through two at most. A busy machine may stall for some of the rest.
    const passes = (await tab.run(readPass)) - first;
    assert(passes >= 4, `after ${buttons}, a hidden tab played ${passes} of 6 silent passes`);
  });
}

// The only hit is in the eighth pass, and then there's none at all.
await expectKeepsTime("180-50-112_0_o88", ["Play"]);
await expectKeepsTime("180-50", ["Play", "Stop", "Play", "Next pass"]);
