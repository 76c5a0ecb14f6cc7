#!/usr/bin/env node
// Listens to the built page. Stet's tests stop at the Speaker port, and this covers what's behind it.
import assert from "node:assert/strict";
import { pageScript, withChromium } from "./support/chromium.mjs";

function expectNear(what, found, expected, margin) {
  const isNear = found.length === expected.length
    && found.every((value, i) => Math.abs(value - expected[i]) <= margin);
  assert(isNear, `${what}: expected [${expected}], but found [${found}]`);
}

const starts = (sounds) => sounds.map((it) => it.start - sounds[0].start);
const prelude = await pageScript("recorder.js");

// A pass takes 4 seconds. A bell's A opens each one, and its E comes halfway through every second.
const bells = "/#60-50-0_0-8_4_o22";

await withChromium(process.env.SITE, async (browser) => {
  // `work` runs in the page, where it has the recorder.
  const record = (address, work, ...args) =>
    browser.inTab(address, { prelude }, (tab) => tab.run(work, ...args));

  const played = await record(bells, async () => {
    await recorder.press("Play");
    await recorder.wait(11);
    return recorder.sounds();
  });
  expectNear("when the bells ring", starts(played), [0, 4, 6, 8], 0.001);
  expectNear("their pitches", played.map((it) => it.hertz), [440, 440, 659, 440], 1);
  expectNear("how long they ring", played.map((it) => it.seconds), [1.1, 1.1, 1.1, 1.1], 0.02);
  assert(played[0].start < 0.1, "Play is heard at once");
  assert(played.every((it) => it.peak > 0.05), "the bells are loud enough to hear");
  expectNear("how loud the first is", [played[0].peak / played[1].peak], [1], 0.02);

  const cut = await record(bells, async () => {
    await recorder.press("Play");
    await recorder.wait(0.4);
    await recorder.press("Stop");
    await recorder.wait(1.6);
    await recorder.press("Play");
    await recorder.wait(3.96); // The next bell has been handed over, but hasn't begun.
    await recorder.press("Stop");
    return recorder.sounds();
  });
  expectNear("what's heard around Stop", starts(cut), [0, 2], 0.02);
  expectNear("how long that rings", cut.map((it) => it.seconds), [0.38, 1.1], 0.03);

  const isLeftHumming = await record(bells, async () => {
    await recorder.press("Play");
    await recorder.wait(2);
    await recorder.press("Stop");
    return (await recorder.finish()).at(-1) !== 0;
  });
  assert(!isLeftHumming, "nothing at all reaches the output after Stop");

  // The A is now on step 3, so that there's a gap in which to hear the first one stop.
  const jumped = await record("/#60-50-2_0-8_4_o22", async () => {
    await recorder.press("Play");
    await recorder.wait(1);
    await recorder.press("Next pass");
    await recorder.wait(3.5);
    return recorder.sounds();
  });
  expectNear("what's heard around a jump", starts(jumped), [0, 1, 2.5], 0.02);
  expectNear("how long that rings", jumped.map((it) => it.seconds), [0.48, 1.1, 1.1], 0.03);

  // The step that was due 1.25 seconds after the first bell comes when the stall ends, at 5.94.
  const stalled = await record(bells, async () => {
    await recorder.press("Play");
    await recorder.wait(1);
    await recorder.wait(5, { isStalled: true });
    await recorder.wait(6);
    return recorder.sounds();
  });
  expectNear("what's heard around a stall", starts(stalled), [0, 8.69, 10.69], 0.02);

  // Odd passes open with a bell's A, and even ones with a chord. A bass rings across the bar line.
  const looped = await record("/#60-50-0_0_o12-16_4_o22-47_0", async () => {
    await recorder.press("Play");
    await recorder.wait(3.96);
    await recorder.press("Loop this pass");
    await recorder.wait(3);
    return recorder.sounds();
  });
  expectNear("what's heard around a late Loop", starts(looped), [0, 3.75], 0.001);
  expectNear("how long that rings", looped.map((it) => it.seconds), [1.1, 1.35], 0.02);
  expectNear("its pitches", looped.map((it) => it.hertz), [440, 440], 1);

  const pads = await record(bells, async () => {
    for (const pad of ["Bell 9", "Bell 1", "Bass 1"]) {
      await recorder.press(pad);
      await recorder.wait(2);
    }

    return recorder.sounds();
  });
  expectNear("the pitches of pads that are clicked", pads.map((it) => it.hertz), [659, 440, 55], 1);

  // However the hits come into a bar that's already playing, they're heard.
  for (const way of ["Undo", "pad", "menu", "link"]) {
    const filledLater = await record("/#60-50", async (way) => {
      await recorder.press("Play");
      await recorder.wait(1);
      if (way === "Undo") await recorder.press("Undo");
      if (way === "pad") await recorder.press("Bell 9");
      if (way === "menu") for (const it of ["Start from", "First Steps"]) await recorder.press(it);
      if (way === "link") location.hash = "60-50-0_0";
      await recorder.wait(3);
      return recorder.sounds();
    }, way);
    assert(filledLater.length > 0, `an empty bar that's filled by ${way} during playback is heard`);
  }

  // A step is as loud the first time as later, from the softest hit to all eight voices at once.
  const column = Array.from({ length: 8 }, (_, row) => `${16 * row}_0`).join("-");
  for (const [button, hits] of [
    ["Play", "64_0"], ["Play", "112_0"], ["Play", column], ["Hat 1", "64_0"], ["Kick 1", "112_0"],
  ]) {
    const [first, later] = await record(`/#120-50-${hits}`, async (button) => {
      await recorder.press(button);
      await recorder.wait(2);
      if (button !== "Play") await recorder.press(button);
      await recorder.wait(1.5);
      return recorder.sounds();
    }, button);
    expectNear(`the level of ${hits} at the first ${button}`, [first.peak / later.peak], [1], 0.02);
    assert(first.peak < 1, `${hits} peaks at ${first.peak}`);
  }

  const everyPad = Array.from({ length: 128 }, (_, cell) => `${cell}_0`).join("-");
  const crowded = await record(`/#180-50-${everyPad}`, async () => {
    await recorder.press("Play");
    await recorder.wait(3);
    return recorder.sounds();
  });
  assert.equal(crowded.length, 1);
  assert(0.5 < crowded[0].peak && crowded[0].peak < 1, `a full bar peaks at ${crowded[0].peak}`);
});
