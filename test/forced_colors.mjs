#!/usr/bin/env node
// Looks at the built page's grid, pixel by pixel, under a light and a dark contrast theme.
import assert from "node:assert/strict";
import { test } from "node:test";
import { withChromium } from "./support/chromium.mjs";
import { contrast, plain } from "./support/colors.mjs";

async function pressAndSettle(tab, ...labels) {
  await tab.press(...labels);
  await tab.run(() => controls.wait(0.4)); // The pads fade.
}

const boxesOf = (tab, selector) =>
  tab.run((selector) => [...document.querySelectorAll(selector)].map((it) => ({
    ...it.getBoundingClientRect().toJSON(),
    name: it.ariaLabel ?? it.textContent,
  })), selector);

// For each group of points, the share of them that stand out from the page's background.
async function inkIn(tab, groups) {
  const [background, ...colors] = await tab.colorsAt([{ x: 2, y: 2 }, ...groups.flat()]);
  const isInk = (it) => contrast(it, background) >= plain;
  return groups.map((it) => colors.splice(0, it.length).filter(isInk).length / it.length);
}

// A line across most of a box, this far below its top.
const across = (box, down) =>
  Array.from({ length: 40 }, (_, i) => ({ x: box.x + box.width * (0.2 + 0.015 * i), y: box.y + down }));

// Looks with these elements out of the way.
async function without(tab, selector, look) {
  const fade = (selector, opacity) => document.querySelectorAll(selector).forEach((it) => (it.style.opacity = opacity));
  await tab.run(fade, selector, "0");
  return look().finally(() => tab.run(fade, selector, ""));
}

// What each pad looks like: filled, striped, hollow in a heavy frame, or bare. And which have a ring.
async function readPads(tab) {
  const pads = await boxesOf(tab, ".pad");
  const around = (box) => [...across(box, -2.75), ...across(box, box.height + 2.75)];
  const probes = (box) => [across(box, box.height - 5), across(box, box.height - 2.25), around(box)];
  const ink = await without(tab, ".wire, .pad > *", () => inkIn(tab, pads.flatMap(probes)));
  return Object.fromEntries(pads.map(({ name }) => {
    const [inside, frame, ring] = ink.splice(0, 3);
    const state = inside > 0.7 ? "fires" : inside > 0.15 ? "impossible" : frame > 0.7 ? "quiet" : "vacant";
    return [name, ring > 0.7 ? `${state}, selected` : state];
  }));
}

async function expectLooks(tab, expected) {
  const seen = await readPads(tab);
  assert.deepEqual(Object.fromEntries(Object.keys(expected).map((it) => [it, seen[it]])), expected);
}

// Every pad looks as it's described to a screen reader, which other tests compare with the model.
async function expectLooksAsDescribed(tab) {
  const described = await tab.run(() => [...document.querySelectorAll(".pad")].map((it) => [
    it.ariaLabel,
    it.ariaDescription.replace(", voice off", "") + (it.ariaCurrent === "true" ? ", selected" : ""),
  ]));
  await expectLooks(tab, Object.fromEntries(described));
}

// Each wire has to change a good part of what lies under it.
async function expectPlainWires(tab, count) {
  const wires = await tab.run(() => [...document.querySelectorAll(".wire")].map((wire) =>
    Array.from({ length: 200 }, (_, i) => {
      const { x, y } = wire.getPointAtLength((wire.getTotalLength() * i) / 200).matrixTransform(wire.getScreenCTM());
      return { x, y };
    })));
  assert.equal(wires.length, count);
  const over = await tab.colorsAt(wires.flat());
  const under = await without(tab, ".wire", () => tab.colorsAt(wires.flat()));
  const shows = over.map((it, i) => contrast(it, under[i]) >= plain);
  wires.forEach((it, i) => assert(shows.splice(0, it.length).filter(Boolean).length > 40, `wire ${i} is faint`));
}

// Playback is looked at until the playhead has been seen on three steps.
async function expectPlayhead(tab) {
  const steps = await boxesOf(tab, ".steps span");
  const seen = new Set();
  await pressAndSettle(tab, "Play");
  for (let look = 0; look < 30 && seen.size < 3; look++) {
    const ink = await inkIn(tab, steps.map((it) => across(it, 1.5)));
    const lit = steps.filter((_, i) => ink[i] > 0.7);
    assert(lit.length <= 1, "several steps are lit");
    if (lit.length === 1) seen.add(lit[0].name);
  }

  assert.equal(seen.size, 3, "the playhead doesn't show");
}

await withChromium(process.env.SITE, async (browser) => {
  for (const scheme of ["light", "dark"]) {
    const testInTheme = (title, width, work) =>
      test(`${scheme}, at ${width} px: ${title}`, () =>
        browser.inTab("/", { size: [width, 1600] }, async (tab) => {
          await tab.forceColors(scheme);
          await pressAndSettle(tab, "Back to pass 1");
          await work(tab);
        }));

    await testInTheme("the starting song's hits can be told apart", 1360, async (tab) => {
      await expectLooks(tab, {
        "Snare 5": "fires", "Keys 1": "fires", "Hat 3": "fires", "Kick 7": "fires",
        "Snare 15": "quiet", "Snare 6": "vacant", "Kick 1": "fires, selected",
      });
      await pressAndSettle(tab, ...Array(5).fill("Next pass"));
      await expectLooks(tab, { "Kick 7": "quiet", "Snare 15": "fires", "Kick 1": "quiet, selected" });
      await pressAndSettle(tab, "Remove hit");
      await expectLooks(tab, { "Kick 7": "impossible" });
    });

    await testInTheme("Kick 1's wires show", 1360, (tab) => expectPlainWires(tab, 7));
    await testInTheme("the playhead moves along the steps", 1360, expectPlayhead);

    for (const width of [1360, 320]) {
      await testInTheme("every pad looks as it is, whichever is selected", width, async (tab) => {
        await expectLooksAsDescribed(tab);
        await pressAndSettle(tab, "Remove hit", "Kick 7");
        await expectLooksAsDescribed(tab);
        await pressAndSettle(tab, "Start from", "Night Drive");
        for (const steps of [["Snare 13"], ["Next pass", "Bell 7"], ["2. Verse, 16 passes", "Kick 1"]]) {
          await pressAndSettle(tab, ...steps);
          await expectLooksAsDescribed(tab);
        }
      });
    }

    await testInTheme("the pass on show is marked on the map and in a count", 1360, async (tab) => {
      const [tile] = await boxesOf(tab, ".here rect");
      const turns = await boxesOf(tab, ".turn");
      const marks = [tile.y + 0.25, tile.y - 3].map((y) => ({ x: tile.x + tile.width / 2, y }));
      assert(contrast(...(await tab.colorsAt(marks))) >= plain, "the map's frame is faint");
      const ink = await inkIn(tab, turns.flatMap((it) => [[{ x: it.x + 4, y: it.y + 11 }], [{ x: it.x - 1, y: it.y + 11 }]]));
      assert.deepEqual(ink.join(""), "01" + "00".repeat(4) + "10", "turn 1 is ringed, and turn 6 filled");
    });
  }
});
