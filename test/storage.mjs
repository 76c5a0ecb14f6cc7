#!/usr/bin/env node
// Tries My songs on Chromium's real storage, which tabs can reach at the same moment.
import assert from "node:assert/strict";
import { test } from "node:test";
import { setTimeout as sleep } from "node:timers/promises";
import { isDeepStrictEqual } from "node:util";
import { withChromium } from "./support/chromium.mjs";

async function describe() {
  await controls.find("Tempo");
  const all = (selector) => [...document.querySelectorAll(selector)];
  return {
    names: all(".song").map((it) => it.textContent).sort(),
    hits: all(".pad:not(.vacant)").map((it) => it.ariaLabel),
  };
}

// A save takes a moment to reach the other tabs.
async function expectShows(tab, names, hits) {
  for (let tries = 0; tries < 200; tries++) {
    if (isDeepStrictEqual(await tab.run(describe), { names, hits })) return;
    await sleep(100);
  }

  assert.deepEqual(await tab.run(describe), { names, hits });
}

await test("tabs that save different songs at once lose nothing", () =>
  withChromium(process.env.SITE, async (browser) => {
    const tabs = [], names = [];
    for (const number of [1, 2, 3]) {
      const tab = await browser.open("/#90-50");
      await expectShows(tab, names, []);
      await tab.pressOnceShown(`Kick ${number}`);
      tabs.push(tab);
      names.push(`Song ${number}`);
    }

    const claps = Array.from({ length: 16 }, (_, i) => `Clap ${i + 1}`);
    for (const clap of claps) await Promise.all(tabs.map((tab) => tab.pressOnceShown(clap)));
    const reader = await browser.open("/");
    for (const [i, name] of names.entries()) {
      await reader.pressOnceShown(name);
      await expectShows(reader, names, [...claps, `Kick ${i + 1}`]);
    }
  }));

await test("a change that meets a new name keeps both, and one that meets a deletion doesn't undo it", () =>
  withChromium(process.env.SITE, async (browser) => {
    const editor = await browser.open("/#90-50");
    await editor.pressOnceShown("Kick 1");
    const other = await browser.open("/");
    await other.pressOnceShown("Song 1");

    await other.pressOnceShown("Rename Song 1");
    await other.run(async () => {
      const field = await controls.find("Name");
      field.value = "Night bus";
      field.dispatchEvent(new Event("input", { bubbles: true }));
    });
    await Promise.all([editor.pressOnceShown("Clap 2"), other.pressOnceShown("Rename")]);
    for (const tab of [editor, other]) await expectShows(tab, ["Night bus"], ["Clap 2", "Kick 1"]);

    // The editor is kept busy, so it can't hear of the deletion before it saves.
    await other.pressOnceShown("Delete Night bus");
    const lateChange = editor.run(async () => {
      const pad = await controls.find("Clap 3");
      for (const end = Date.now() + 2500; Date.now() < end; );
      pad.click();
    });
    await Promise.all([lateChange, sleep(500).then(() => other.pressOnceShown("Delete"))]);
    await expectShows(editor, [], ["Clap 2", "Clap 3", "Kick 1"]);
    assert.deepEqual((await (await browser.open("/")).run(describe)).names, []);
  }));

await test("a browser that refuses its database says so, and still opens the earlier song", () =>
  withChromium(process.env.SITE, async (browser) => {
    const refusal = `
      localStorage.setItem("stet-account/:unsent/song", "90-50-112_0");
      indexedDB.open = () => { throw new DOMException("Refused", "SecurityError"); };`;
    const tab = await browser.open("/", { prelude: refusal });
    await expectShows(tab, [], ["Kick 1"]);
    assert.match(await tab.run(() => document.body.innerText), /This browser won't save your songs/);
  }));
