#!/usr/bin/env node
// Looks at the built page's map, pixel by pixel, to see that it can be read.
import assert from "node:assert/strict";
import { test } from "node:test";
import { withChromium } from "./support/chromium.mjs";
import { contrast, plain } from "./support/colors.mjs";

const [wide, narrow] = [{ size: [1360, 3000] }, { size: [390, 3000] }];

function expectPlain(what, colors, background) {
  const best = Math.max(...colors.map((it) => contrast(it, background)));
  assert(best >= plain, `${what} has a contrast of ${best.toFixed(2)}`);
}

// Where points of a pass's tile are in the window. A tile is 40 by 32, from its top left corner.
function inTile(tab, pass, offsets) {
  return tab.run((pass, offsets) => {
    const map = document.querySelector(".markers");
    const columns = (map.viewBox.baseVal.width - 36) / 40;
    const [left, top] = [36 + ((pass - 1) % columns) * 40, 8 + Math.floor((pass - 1) / columns) * 32];
    return offsets.map(([across, down]) => {
      const { x, y } = new DOMPoint(left + across, top + down).matrixTransform(map.getScreenCTM());
      return { x, y };
    });
  }, pass, offsets);
}

const tileColors = async (tab, pass, offsets) => tab.colorsAt(await inTile(tab, pass, offsets));
const clickTile = async (tab, pass) => tab.click((await inTile(tab, pass, [[24, 18]]))[0]);

// A flag's number, the tile's left edge, and a spot that these songs have no hit on.
const number = Array.from({ length: 100 }, (_, i) => [(i % 10) - 3.5, Math.floor(i / 10) - 2.5]);
const edge = Array.from({ length: 16 }, (_, i) => [2, 13 + i]);
const bare = [30, 17];

async function expectPlainTint(tab, what, litPass, unlitPass) {
  const [unlit] = await tileColors(tab, unlitPass, [bare]);
  expectPlain(`the tint of ${what}`, await tileColors(tab, litPass, [bare, ...edge]), unlit);
}

async function expectPlainSwatch(tab, what) {
  const key = await tab.run(() => document.querySelector(".key.tint").getBoundingClientRect().toJSON());
  const across = [-3, 0.5, 1, 8].map((it) => ({ x: key.x + it, y: key.y + key.height / 2 }));
  const [panel, ...swatch] = await tab.colorsAt(across);
  expectPlain(`the swatch of ${what}`, swatch, panel);
}

await withChromium(process.env.SITE, async (browser) => {
  await test("flag 3 keeps its number when it's clicked", async () => {
    for (const options of [wide, narrow]) {
      await browser.inTab("/", options, async (tab) => {
        const before = await tileColors(tab, 140, number);
        await tab.click((await inTile(tab, 140, [[1, 2]]))[0]);
        assert.equal(await tab.readPass(), 140);
        assert.deepEqual(await tileColors(tab, 140, number), before, "the number was covered");
      });
    }
  });

  await test("the kick shows in a repeat of an 8-pass cycle", () =>
    browser.inTab("/#90-50-120_0-3_0_o88", wide, async (tab) => {
      const [tile, kick] = await tileColors(tab, 9, [bare, [21, 26.5]]);
      expectPlain("Kick 9 in pass 9", [kick], tile);
    }));

  await test("a repeat has a dashed edge, and a new pass a solid one", () =>
    browser.inTab("/#90-50-120_0-3_0_o88", wide, async (tab) => {
      for (const [pass, isDashed] of [[4, false], [12, true]]) {
        const colors = await tileColors(tab, pass, edge);
        assert.equal(colors.some((it) => contrast(it, colors[0]) > 1.5), isDashed, `pass ${pass}`);
      }
    }));

  await test("the starting song's tint shows", () =>
    browser.inTab("/", wide, (tab) => expectPlainTint(tab, "Kick 1", 5, 6)));

  await test("the starting song's swatch shows", () =>
    browser.inTab("/", wide, (tab) => expectPlainSwatch(tab, "Kick 1")));

  await test("no frame covers any flag's number, whichever tile beside it is clicked", async () => {
    const showFrames = (shown) =>
      document.querySelectorAll(".markers rect").forEach((it) => (it.style.opacity = shown));

    // The second song has flags side by side, in passes 27 and 28.
    for (const [address, columns, flags] of [
      ["/", 30, [420, 210, 140, 280, 175, 315]],
      ["/#90-50-0_0_o67_o34-20_0_o77_o44", 24, [27, 28]],
    ]) {
      await browser.inTab(address, wide, async (tab) => {
        for (const flag of flags) {
          await tab.run(showFrames, 0);
          const uncovered = await tileColors(tab, flag, number);
          await tab.run(showFrames, 1);
          for (const pass of [flag, flag - 1, flag - columns, flag - columns - 1]) {
            await clickTile(tab, pass);
            assert.equal(await tab.readPass(), pass);
            const found = await tileColors(tab, flag, number);
            assert.deepEqual(found, uncovered, `the number at ${flag} was covered in pass ${pass}`);
          }
        }
      });
    }
  });

  for (const [row, voice] of ["Bell", "Keys", "Bass", "Open hat", "Hat", "Clap", "Snare", "Kick"].entries()) {
    // A usual hit, an occasional one and a rare one. All play in pass 17, and none in pass 16.
    const steps = [2, 5, 8];
    const hits = ["x88", "o12", "o18"].map((count, i) => `${16 * row + steps[i]}_0_${count}`);

    await test(`each ${voice} hit shows in a repeat, and so does its tint`, () =>
      browser.inTab(`/#90-50-${hits.join("-")}`, wide, async (tab) => {
        async function expectPlainHits() {
          const marks = steps.map((step) => [5 + 2 * step, 5.5 + 3 * row]);
          const [tile, ...colors] = await tileColors(tab, 17, [bare, ...marks]);
          colors.forEach((it, i) => expectPlain(`${voice} ${steps[i] + 1} in a repeat`, [it], tile));
        }

        await expectPlainHits();
        for (const name of steps.map((step) => `${voice} ${step + 1}`)) {
          await tab.press(name);
          await expectPlainTint(tab, name, 17, 16);
          await expectPlainSwatch(tab, name);
        }

        await expectPlainHits();
      }));
  }
});
