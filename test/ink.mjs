#!/usr/bin/env node
// Looks at the pixels of the printed sheets. A page test can measure a shape, but can't see its
// color, the width of its line or what's trimmed off it.
import assert from "node:assert/strict";
import { after, test } from "node:test";
import { openTab } from "./support/chromium.mjs";
import { a4, addCharacters, turnDials } from "./support/page.mjs";

// The window is a sheet of A4.
const { width, height } = a4, perMillimeter = 96 / 25.4;

const tab = await openTab();
after(() => tab.close());

// A book of all twelve kinds, with each dial at one end or the other.
await tab.resize(a4);
await tab.load();
await tab.click("Make characters");
await addCharacters(tab, ["robot", "tiger", "dragon", "ballerina", "pirate", "bee"]);

const dials = ["Head", "Eyes", "Headgear", "Belly", "Arms", "Props", "Hips", "Kick", "Feet"];
for (let who = 0; who < 12; who++) {
  await tab.run((who) => document.querySelectorAll(".cast .tile")[who].click(), who);
  await turnDials(tab, Object.fromEntries(dials.map((dial, i) => [dial, (who + i) % 4 ? 10 : -10])));
}

const [neck, waist] = await tab.run(() => {
  return [...document.querySelectorAll(".measure")].map((it) => parseInt(it.textContent));
});

await tab.click("Print and fold");
await tab.setPrinting(true);

// The first sheet has the cover, the last has the spare page, and the rest each have a picture.
const sheets = Array.from({ length: 14 }, (_, i) => i), pictures = sheets.slice(1, 13);

// One tall picture of all the sheets.
function photograph(styles = "") {
  return tab.photograph({ x: 0, y: 0, width, height: height * sheets.length, scale: 1 }, styles);
}

const hiding = (selector) => `${selector} { display: none !important }`;

const hasFaded = (from, to, i) => from.most(i) < 64 && to.most(i) > 192;

function countOn(sheet, isCounted) {
  let count = 0;
  for (let i = sheet * width * height; i < (sheet + 1) * width * height; i++) count += isCounted(i);
  return count;
}

test("what's printed beside a cut runs from one join to the other, and no further", async () => {
  const photo = await photograph(hiding(".tint, .mark, text"));
  const center = width / 2 - 64 * perMillimeter;
  for (const sheet of pictures) {
    for (const [cut, across] of [[-28, neck], [34, waist]]) {
      for (const offset of [-0.5, 0, 0.5]) {
        const y = Math.floor((sheet + 0.5) * height + (cut + offset) * perMillimeter);
        const row = Array.from({ length: width }, (_, x) => photo.most(y * width + x) < 128);
        const ends = [row.indexOf(true), row.lastIndexOf(true) + 1];
        const [left, right] = ends.map((x) => (x - center) / perMillimeter);

        // Half of the pen's 0.8 mm is outside the join. A pixel is about a quarter of a millimeter.
        const reach = across / 2 + 0.4;
        assert.ok(
          Math.abs(left + reach) < 0.3 && Math.abs(right - reach) < 0.3,
          `sheet ${sheet + 1} has ink from ${left} to ${right} mm, for a width of ${across}`,
        );
      }
    }
  }
});

test("markings are trimmed to their own part's outline, and what's inside it stays", async () => {
  let trimmedOff = 0;
  for (const strip of [1, 2, 3]) {
    const alone = hiding(`.picture-strip:not(:nth-child(${strip})), .tint, .mark, text, .piece`)
      + ".drawing path:not(.line) { fill: black !important }";
    const markings = alone + hiding(".drawing > path");
    const body = await photograph(alone + hiding(".drawing > :is(g, .line)"));
    const trimmed = await photograph(markings);
    const whole = await photograph(markings + ".drawing * { clip-path: none !important }");

    for (const sheet of pictures) {
      const where = `strip ${strip} of sheet ${sheet + 1}`;
      const isOutside = (i) => body.least(i) === 255, isInside = (i) => body.most(i) === 0;
      const spilled = countOn(sheet, (i) => isOutside(i) && trimmed.most(i) < 128);
      const lost = countOn(sheet, (i) => isInside(i) && hasFaded(whole, trimmed, i));
      assert.equal(spilled, 0, `pixels outside the outline, on ${where}`);
      assert.equal(lost, 0, `pixels lost inside the outline, on ${where}`);
      trimmedOff += countOn(sheet, (i) => isOutside(i) && whole.most(i) < 128);
    }
  }

  assert.ok(trimmedOff > 1000, "some markings have to be trimmed, or this test shows nothing");
});

test("the marks to fold, staple and cut at show, and the fold is the paper's middle", async () => {
  const [marked, unmarked] = [await photograph(), await photograph(hiding(".mark"))];
  const marks = await tab.run(() => [...document.querySelectorAll(".mark")].map((mark) => {
    return { kind: mark.getAttribute("class"), ...mark.getBoundingClientRect().toJSON() };
  }));

  const folds = marks.filter((mark) => mark.kind.includes("fold"));
  assert.equal(folds.length, sheets.length);
  assert.ok(folds.every((fold) => fold.width === 0 && Math.abs(fold.x - width / 2) < 0.2));
  for (const mark of marks) {
    let darkened = 0;
    for (let y = Math.floor(mark.top); y <= mark.bottom; y++) {
      for (let x = Math.floor(mark.left); x <= mark.right; x++) {
        darkened += unmarked.most(y * width + x) - marked.most(y * width + x) > 50;
      }
    }

    assert.ok(darkened > 4 * perMillimeter, `${JSON.stringify(mark)} has ${darkened} pixels`);
  }
});

// The ink is nearly gray, as is every blend of it with the paper.
const isColored = (photo, i) => photo.most(i) - photo.least(i) > 20;

test("sheets in color have color on them", async () => {
  const photo = await photograph(hiding(".tint, text"));
  for (const sheet of pictures) {
    assert.ok(countOn(sheet, (i) => isColored(photo, i)) > 5000, `sheet ${sheet + 1}`);
  }
});

async function checkSheetsForColoring() {
  const lines = await photograph(hiding(".tint, text") + ".drawing path { fill: white !important }"
    + ".drawing .line { fill: none !important }");
  await tab.click("Outlines only, for coloring in");
  const photo = await photograph();
  const fills = await tab.run(() => {
    const shapes = document.querySelectorAll(".sheet :is(path, rect, ellipse, circle, text)");
    return [...new Set([...shapes].map((shape) => getComputedStyle(shape).fill))].sort();
  });

  await tab.click("Outlines only, for coloring in");
  const [white, ink, pale] = ["rgb(255, 255, 255)", "rgb(43, 34, 51)", "rgba(43, 34, 51, 0.667)"];
  assert.deepEqual(fills, ["none", white, ink, pale]);
  for (const sheet of sheets) {
    const where = `on sheet ${sheet + 1}`;
    assert.equal(countOn(sheet, (i) => isColored(photo, i)), 0, `colored pixels ${where}`);
    const bare = countOn(sheet, (i) => photo.least(i) === 255);
    assert.ok(bare > 0.85 * width * height, `only ${bare} pixels of bare paper ${where}`);
    const faded = countOn(sheet, (i) => hasFaded(lines, photo, i));
    assert.equal(faded, 0, `pixels of lines that have gone ${where}`);
  }
}

test("sheets for coloring in have only ink and white paper, and keep their lines", async () => {
  await checkSheetsForColoring();
});

test("so do they once the diver is dressed up, which changes nobody else's picture", async () => {
  const strips = () => tab.run(() => [...document.querySelectorAll(".picture-strip")].map((strip) => [
    strip.dataset.species,
    [...strip.querySelectorAll("path")].map((it) => it.getAttribute("d") + it.getAttribute("fill")).join(),
  ]));

  const before = await strips();
  await tab.click(
    "Make characters", "Bubbleglug", "Hat", "Pirate’s hat", "Skin", "Very dark",
    "Left hand", "Broom", "Right hand", "Sword", "Print and fold",
  );

  // These are his head on the cover, and the head and middle on his own page.
  const changed = (await strips()).filter(([, drawn], i) => drawn !== before[i][1]);
  assert.deepEqual(changed.map(([species]) => species), ["diver", "diver", "diver"]);
  await checkSheetsForColoring();
});
