#!/usr/bin/env node
// Plays the built page in a hidden tab, on the real clock, since Chromium slows such a tab's timers.
import assert from "node:assert/strict";
import { readFile } from "node:fs/promises";
import { setTimeout as sleep } from "node:timers/promises";
import { withChromium } from "./support/chromium.mjs";

const prelude = await readFile(new URL("support/controls.js", import.meta.url), "utf8");
const readPass = async () => Number((await controls.find("Pass")).value);

await withChromium(process.env.SITE, async (browser) => {
  // Six passes take 8 seconds, and the only hit is in the eighth.
  const tab = await browser.open("/#180-50-112_0_o88", { prelude });
  await tab.run(async () => (await controls.find("Play")).click());
  await tab.hide();
  assert.equal(await tab.run(() => document.visibilityState), "hidden");
  const first = await tab.run(readPass);
  await sleep(8000);

  // Slowed timers get through two at most. A busy machine may stall for some of the rest.
  const passes = (await tab.run(readPass)) - first;
  assert(passes >= 4, `a hidden tab played ${passes} of 6 silent passes`);
});
