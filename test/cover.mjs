#!/usr/bin/env node
// Compares all the markup of the sheets, which a page test can't read, with and without a chosen
// cover.
import assert from "node:assert/strict";
import { after, test } from "node:test";
import { openTab } from "./support/chromium.mjs";

const tab = await openTab();
after(() => tab.close());

const printers = [
  "One side only",
  "Both sides, flipped on the short edge",
  "Both sides, flipped on the long edge",
];

// It runs in the page. The ids of clipping paths are left out, since they're made up each time.
function readSheets() {
  const markup = (it) => it.outerHTML.replaceAll(/ id="[^"]*"|url\(#[^)]*\)/g, "");
  const sheets = document.querySelector(".sheets").cloneNode(true);
  const onCover = [...sheets.querySelectorAll(".cover-picture > .picture-strip")];
  for (const strip of onCover) strip.remove();
  const inside = (kind, band) => sheets.querySelectorAll(`[data-species=${kind}]`)[band];
  return {
    cover: onCover.map(markup),
    cluckliglug: ["hen", "skeleton", "diver"].map(inside).map(markup),
    rest: markup(sheets),
  };
}

// For each printer, for coloring in and then in color.
async function everyPrinting() {
  await tab.click("Print and fold");
  const printings = [];
  for (let round = 0; round < 2; round++) {
    await tab.click("Outlines only, for coloring in");
    for (const printer of printers) {
      await tab.click(printer);
      printings.push(await tab.run(readSheets));
    }
  }

  return printings;
}

test("a chosen cover changes only its picture, to strips just like those inside", async () => {
  await tab.load();
  const usual = await everyPrinting();
  assert.equal(new Set(usual.map((it) => it.rest)).size, 6);

  await tab.click("Flip through");
  await tab.click("Put on the cover");
  for (const [i, chosen] of (await everyPrinting()).entries()) {
    assert.equal(chosen.rest, usual[i].rest);
    assert.deepEqual(chosen.cover, usual[i].cluckliglug);
  }

  await tab.click("Usual cover");
  assert.deepEqual(await everyPrinting(), usual);
});
