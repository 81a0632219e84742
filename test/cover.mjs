#!/usr/bin/env node
// Compares all the markup of the sheets, which a page test can't read, with and without a chosen
// cover.
import assert from "node:assert/strict";
import { after, test } from "node:test";
import { openTab } from "./support/chromium.mjs";
import { printers, withoutClipIds } from "./support/page.mjs";

const tab = await openTab();
after(() => tab.close());

async function readSheets() {
  const { cover, cluckliglug, rest } = await tab.run(() => {
    const sheets = document.querySelector(".sheets").cloneNode(true);
    const onCover = [...sheets.querySelectorAll(".cover-picture > .picture-strip")];
    for (const strip of onCover) strip.remove();
    const inside = (kind, band) => sheets.querySelectorAll(`[data-species=${kind}]`)[band];
    return {
      cover: onCover.map((it) => it.outerHTML),
      cluckliglug: ["hen", "skeleton", "diver"].map(inside).map((it) => it.outerHTML),
      rest: sheets.outerHTML,
    };
  });

  return {
    cover: cover.map(withoutClipIds),
    cluckliglug: cluckliglug.map(withoutClipIds),
    rest: withoutClipIds(rest),
  };
}

// For each printer, for coloring in and then in color.
async function everyPrinting() {
  await tab.click("Print and fold");
  const printings = [];
  for (let round = 0; round < 2; round++) {
    await tab.click("Outlines only, for coloring in");
    for (const printer of printers) {
      await tab.click(printer);
      printings.push(await readSheets());
    }
  }

  return printings;
}

test("a chosen cover changes only its picture, to strips just like those inside", async () => {
  await tab.load();
  const usual = await everyPrinting();
  assert.equal(new Set(usual.map((it) => it.rest)).size, 6);

  await tab.click("Flip through");
  await tab.click("Put on the cover");
  for (const [i, chosen] of (await everyPrinting()).entries()) {
    assert.equal(chosen.rest, usual[i].rest);
    assert.deepEqual(chosen.cover, usual[i].cluckliglug);
  }

  await tab.click("Usual cover");
  assert.deepEqual(await everyPrinting(), usual);
});
