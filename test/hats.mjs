#!/usr/bin/env node
// Counts how many of a hat's pixels show past the frog's eyes, on the screen and on the sheets.
import assert from "node:assert/strict";
import { after, test } from "node:test";
import { openTab } from "./support/chromium.mjs";
import { a4, fingerprint, turnDials } from "./support/page.mjs";

const tab = await openTab();
after(() => tab.close());

await tab.resize(a4);
await tab.load();
await tab.click("Make characters", "Ribbiton");

const onBench = ".bench > svg > :nth-child(1 of .drawing)";
const onSheet = "[aria-label='Sheet 5'] .picture-strip:nth-child(1) .drawing";

// The pixels of the head that are black, once `black` is, the rest is white and `hidden` has gone.
async function countPixels(head, black, hidden = ".nothing") {
  const clip = await tab.run((head) => {
    const { x, y, width, height } = document.querySelector(head).getBoundingClientRect();
    return { x: x + scrollX - 4, y: y + scrollY - 4, width: width + 8, height: height + 8, scale: 4 };
  }, head);

  const photo = await tab.photograph(clip, `
    svg * { visibility: hidden }
    ${head} * { visibility: visible; fill: white !important; stroke: white !important }
    ${head} ${black} { fill: black !important; stroke: black !important }
    ${head} ${hidden} { display: none }`);

  let count = 0;
  for (let i = 0; i < photo.width * photo.height; i++) count += photo.most(i) < 128;
  return count;
}

// His eyes are the pieces that have a pupil, which is the third of their four shapes.
const pupil = "path.patch.inked:nth-child(3)", eye = `.piece:has(> ${pupil})`;

async function checkHat(head) {
  const hat = `.piece:not(${eye}) path`;
  const [showing, whole] = [await countPixels(head, hat), await countPixels(head, hat, eye)];
  assert.ok(whole > 0 && showing >= whole / 2, `${showing} of the hat's ${whole} pixels show`);
  const pupils = await countPixels(head, pupil);
  assert.ok(pupils > 0);
  assert.equal(pupils, await countPixels(head, pupil, hat));
}

const goggling = { Head: 0, Eyes: 10, Headgear: 0 }, tiny = { Head: -10, Eyes: 10, Headgear: -10 };
const borrowed = ["Top hat", "Witch’s hat", "Party hat", "Sailor’s cap", "Tiara", "Pirate’s hat"];

for (const [hat, dials] of [["Tiara", goggling], ...borrowed.map((hat) => [hat, tiny])]) {
  test(`${hat}, with Head at ${dials.Head}: half of it shows, and so do both pupils`, async () => {
    await tab.click("Make characters", "Hat", hat);
    await turnDials(tab, dials);
    await checkHat(onBench);
    await tab.click("Print and fold");
    await tab.setPrinting(true);
    await checkHat(onSheet).finally(() => tab.setPrinting(false));
  });
}

// These come from commit f110cdd, the last release in which no hat was lifted, so don't bring them
// up to date.
for (const [dials, expected] of [[goggling, "4eef75d188435bbe"], [tiny, "d76eb9b08e2da182"]]) {
  test(`Own things, with Head at ${dials.Head}: he's drawn as he always was`, async () => {
    await tab.click("Make characters", "Hat", "Tiara");
    await turnDials(tab, dials);
    await tab.click("Own things");
    assert.equal(await fingerprint(tab, ".bench .drawing path"), expected);
  });
}
