#!/usr/bin/env node
// Compares the sheets of a book from before there was any dressing up with what it printed then.
import assert from "node:assert/strict";
import { test } from "node:test";
import { editSavedText, everyKind, fileOf, openCopy } from "./support/books.mjs";
import { openPageFor } from "./support/chromium.mjs";
import { fingerprint, shows } from "./support/page.mjs";

async function printed(tab) {
  await tab.click("Print and fold");
  return fingerprint(tab, ".sheet :is(path, text)", { withWords: true });
}

// These come from commit 5441b78, the last release that had no dressing up, so don't bring them up
// to date.
const undressed = [
  ["in the middle", () => 0, "ef237d6c7d7c5071"],
  ["at their ends", (id, i) => (id + i) % 2 ? 10 : -10, "eefd0d79cc51ede4"],
  ["at their other ends", (id, i) => (id + i) % 2 ? -10 : 10, "ddc61a33add49256"],
];

for (const [where, setting, expected] of undressed) {
  test(`an older copy or saved book prints as it did, with its dials ${where}`, async (t) => {
    const characters = everyKind(setting, (species, initial) => ({
      coat: "lagoon",
      name: { head: `${initial}o`, middle: "li", legs: "bop" },
      story: { head: `This ${species}`, middle: "hums", legs: "and hops." },
    }));

    const book = { characters, title: "Odd Bods", dedication: "" };
    const tab = await openPageFor(t);
    await openCopy(tab, await fileOf(JSON.stringify({ ...book, older_names: [] })));
    assert.equal(await printed(tab), expected);

    // This saves the sample again, so only the text that's put in its place can give those sheets.
    await tab.click("Undo");
    await editSavedText(tab, (text) => text.replace(/\{"characters".*\}/, JSON.stringify(book)));
    await tab.load();
    assert.equal(await printed(tab), expected);
    assert.ok(!await shows(tab, "Save the unread text"));
  });
}
