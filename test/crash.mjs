#!/usr/bin/env node
// Kills the browser soon after some work. A page test can only close it politely.
import assert from "node:assert/strict";
import { after, test } from "node:test";
import { setTimeout as sleep } from "node:timers/promises";
import { openTab } from "./support/chromium.mjs";

let tab = await openTab();
after(() => tab.close());

const castSize = () => tab.run(() => document.querySelectorAll(".cast .tile").length);

test("characters that were added just before a crash are still there", async () => {
  await tab.load();
  await tab.click("Make characters");
  for (const kind of ["robot", "tiger", "dragon"]) {
    await tab.click("Add a character");
    await tab.click(`Add the ${kind}`);
  }

  // Chromium keeps ordinary saves in memory for five seconds at the least.
  await sleep(3000);
  tab = await tab.crash();
  await tab.load();
  await tab.click("Make characters");

  // They come back a moment after the page opens.
  for (let tries = 0; tries < 100 && await castSize() < 9; tries++) await sleep(100);
  assert.equal(await castSize(), 9);
});
