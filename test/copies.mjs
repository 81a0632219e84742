#!/usr/bin/env node
// Takes real files from one browser to another, through the disk.
import assert from "node:assert/strict";
import { readFile } from "node:fs/promises";
import { test } from "node:test";
import { download, expectRefusal, fileOf, hugeFile, largest, openCopy } from "./support/books.mjs";
import { openPageFor } from "./support/chromium.mjs";
import { shows, withoutClipIds } from "./support/page.mjs";

async function sheets(tab) {
  await tab.click("Print and fold");
  return withoutClipIds(await tab.run(() => document.querySelector(".sheets").outerHTML));
}

test("the largest book goes from one browser to another, and gives the same sheets", async (t) => {
  const [home, away] = [await openPageFor(t), await openPageFor(t)];
  await openCopy(home, await fileOf(JSON.stringify(largest)));
  const copy = await download(home, "Save a copy");
  assert.deepEqual(JSON.parse(await readFile(copy, "utf8")), largest);
  await openCopy(away, copy);
  assert.equal(await sheets(away), await sheets(home));
  assert.ok(await shows(away, "Print 14 sheets"));
});

test("a copy is refused, and changes nothing, if it names a hat that doesn't exist", async (t) => {
  const tab = await openPageFor(t), text = JSON.stringify(largest);
  await openCopy(tab, await fileOf(text));
  const before = await sheets(tab);
  await expectRefusal(tab, await fileOf(text.replace("crown", "bowler")));
  assert.equal(await sheets(tab), before);
});

test("a huge file is refused", async (t) => {
  await expectRefusal(await openPageFor(t), await hugeFile());
});
