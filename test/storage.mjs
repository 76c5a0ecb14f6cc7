#!/usr/bin/env node
// Tries My songs on Chromium's real storage, which tabs can reach at the same moment.
import assert from "node:assert/strict";
import { readFile } from "node:fs/promises";
import { test } from "node:test";
import { setTimeout as sleep } from "node:timers/promises";
import { isDeepStrictEqual } from "node:util";
import { withChromium } from "./support/chromium.mjs";

const prelude = await readFile(new URL("support/controls.js", import.meta.url), "utf8");

// A song's controls may have yet to arrive from another tab.
function click(tab, label) {
  return tab.run(async (label) => {
    for (let tries = 0; tries < 200 && !(await controls.find(label)); tries++) await controls.wait(0.1);
    (await controls.find(label)).click();
  }, label);
}

async function describe() {
  await controls.find("Tempo");
  const all = (selector) => [...document.querySelectorAll(selector)];
  return {
    names: all(".song").map((it) => it.textContent).sort(),
    hits: all(".pad:not(.vacant)").map((it) => it.ariaLabel),
  };
}

// A save takes a moment to reach the other tabs.
async function expectShows(tab, names, hits) {
  for (let tries = 0; tries < 200; tries++) {
    if (isDeepStrictEqual(await tab.run(describe), { names, hits })) return;
    await sleep(100);
  }

  assert.deepEqual(await tab.run(describe), { names, hits });
}

await test("tabs that save different songs at once lose nothing", () =>
  withChromium(process.env.SITE, async (browser) => {
    const tabs = [], names = [];
    for (const number of [1, 2, 3]) {
      const tab = await browser.open("/#90-50", { prelude });
      await expectShows(tab, names, []);
      await click(tab, `Kick ${number}`);
      tabs.push(tab);
      names.push(`Song ${number}`);
    }

    const claps = Array.from({ length: 16 }, (_, i) => `Clap ${i + 1}`);
    for (const clap of claps) await Promise.all(tabs.map((tab) => click(tab, clap)));
    const reader = await browser.open("/", { prelude });
    for (const [i, name] of names.entries()) {
      await click(reader, name);
      await expectShows(reader, names, [...claps, `Kick ${i + 1}`]);
    }
  }));

await test("a change that meets a new name keeps both, and one that meets a deletion doesn't undo it", () =>
  withChromium(process.env.SITE, async (browser) => {
    const editor = await browser.open("/#90-50", { prelude });
    await click(editor, "Kick 1");
    const other = await browser.open("/", { prelude });
    await click(other, "Song 1");

    await click(other, "Rename Song 1");
    await other.run(async () => {
      const field = await controls.find("Name");
      field.value = "Night bus";
      field.dispatchEvent(new Event("input", { bubbles: true }));
    });
    await Promise.all([click(editor, "Clap 2"), click(other, "Rename")]);
    for (const tab of [editor, other]) await expectShows(tab, ["Night bus"], ["Clap 2", "Kick 1"]);

    // The editor is kept busy, so it can't hear of the deletion before it saves.
    await click(other, "Delete Night bus");
    const lateChange = editor.run(async () => {
      const pad = await controls.find("Clap 3");
      for (const end = Date.now() + 2500; Date.now() < end; );
      pad.click();
    });
    await Promise.all([lateChange, sleep(500).then(() => click(other, "Delete"))]);
    await expectShows(editor, [], ["Clap 2", "Clap 3", "Kick 1"]);
    assert.deepEqual((await (await browser.open("/", { prelude })).run(describe)).names, []);
  }));

await test("a browser that refuses its database says so, and still opens the earlier song", () =>
  withChromium(process.env.SITE, async (browser) => {
    const refusal = `
      localStorage.setItem("stet-account/:unsent/song", "90-50-112_0");
      indexedDB.open = () => { throw new DOMException("Refused", "SecurityError"); };`;
    const tab = await browser.open("/", { prelude: prelude + refusal });
    await expectShows(tab, [], ["Kick 1"]);
    assert.match(await tab.run(() => document.body.innerText), /This browser won't save your songs/);
  }));
