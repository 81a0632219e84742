#!/usr/bin/env node
// Kills the browser soon after some work. A page test can only close it politely.
import assert from "node:assert/strict";
import { after, test } from "node:test";
import { setTimeout as sleep } from "node:timers/promises";
import { openTab } from "./support/chromium.mjs";
import { addCharacters, castSize, until } from "./support/page.mjs";

let tab = await openTab();
after(() => tab.close());

test("characters that were added just before a crash are still there", async () => {
  await tab.load();
  await tab.click("Make characters");
  await addCharacters(tab, ["robot", "tiger", "dragon"]);

  // Chromium keeps ordinary saves in memory for five seconds at the least.
  await sleep(3000);
  tab = await tab.crash();
  await tab.load();
  await tab.click("Make characters");

  // They come back a moment after the page opens.
  await until(async () => await castSize(tab) >= 9);
  assert.equal(await castSize(tab), 9);
});
