#!/usr/bin/env node
// Damages a saved book in a real browser's storage.
import assert from "node:assert/strict";
import { readFile } from "node:fs/promises";
import { test } from "node:test";
import { setTimeout as sleep } from "node:timers/promises";
import {
  download, editSavedText, expectQuestion, expectRefusal, fileOf, hugeFile, largest, openCopy,
} from "./support/books.mjs";
import { openPageFor } from "./support/chromium.mjs";
import { shows } from "./support/page.mjs";

const notice = "so this is the sample book";
const goodCopy = await fileOf(JSON.stringify(largest));

// Saves the largest book, and turns one of its dials to 11. Gives the text that's then stored.
async function saveAndDamage(tab) {
  await openCopy(tab, goodCopy);
  await tab.load();
  await tab.click("Make characters", "Pea");
  return editSavedText(tab, (text) => text.replace(/"eyes":-?\d+/, `"eyes":11`));
}

async function visitAgain(tab) {
  await tab.load();

  // By now, anything that's brought back after a crash would have come.
  await sleep(1000);
}

test("a saved book that's damaged by hand is offered byte for byte, after each reload", async (t) => {
  const tab = await openPageFor(t);
  const damaged = await saveAndDamage(tab);
  for (let visit = 0; visit < 2; visit++) {
    await visitAgain(tab);
    assert.ok(await shows(tab, notice));
    const offered = await download(tab, "Save the unread text");
    assert.deepEqual(await readFile(offered), Buffer.from(damaged));
  }
});

test("neither a message nor a question is printed with the sheets, or in their place", async (t) => {
  const tab = await openPageFor(t);
  await saveAndDamage(tab);
  await visitAgain(tab);
  await expectRefusal(tab, await hugeFile());
  await expectQuestion(tab, goodCopy);
  assert.ok(await shows(tab, notice));

  // The sheets would still take up their pages if they were hidden behind the question.
  await tab.run(() => addEventListener("afterprint", () => {
    window.wasClear = document.querySelector("dialog[open]") === null;
  }));

  const { data } = await tab.send("Page.printToPDF", { preferCSSPageSize: true });
  assert.equal([...atob(data).matchAll(/\/MediaBox/g)].length, 8);
  assert.equal(await tab.run(() => window.wasClear), true);
});
