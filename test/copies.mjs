#!/usr/bin/env node
// Takes real files from one browser to another, through the disk.
import assert from "node:assert/strict";
import { mkdtemp, readFile, readdir, rm, truncate, writeFile } from "node:fs/promises";
import { tmpdir } from "node:os";
import { join } from "node:path";
import { after, test } from "node:test";
import { setTimeout as sleep } from "node:timers/promises";
import { openTab } from "./support/chromium.mjs";
import { fingerprint, shows, until, withoutClipIds } from "./support/page.mjs";

const [home, away] = [await openTab(), await openTab()];
const folder = await mkdtemp(join(tmpdir(), "creature-copies-"));
after(() => Promise.all([home.close(), away.close(), rm(folder, { recursive: true })]));

async function download(tab, label) {
  const downloadPath = await mkdtemp(join(folder, "download-"));
  await tab.send("Browser.setDownloadBehavior", { behavior: "allow", downloadPath });
  await tab.click(label);
  const saved = async () => (await readdir(downloadPath)).find((it) => it.endsWith(".json"));
  await until(saved);
  return join(downloadPath, await saved());
}

async function choose(tab, path) {
  const expression = `document.querySelector("input[type=file]")`;
  const { result } = await tab.send("Runtime.evaluate", { expression });
  await tab.send("DOM.setFileInputFiles", { objectId: result.objectId, files: [path] });
}

async function openCopy(tab, path) {
  await choose(tab, path);
  await until(() => shows(tab, "Replace my book"));
  await tab.click("Replace my book");
}

async function sheets(tab) {
  await tab.click("Print and fold");
  return withoutClipIds(await tab.run(() => document.querySelector(".sheets").outerHTML));
}

const kinds = "skeleton diver hen robot frog witch tiger octopus dragon ballerina pirate bee";
const dials = "head eyes hat belly arms props hips kick feet".split(" ");
const words = "🎂".repeat(48);
const largest = {
  title: `Zoë’s <Odd>/"Bods"`.padEnd(40, "!"),
  dedication: "é".repeat(40),
  characters: kinds.split(" ").map((species, id) => ({
    id,
    species,
    coat: "plum",
    dials: Object.fromEntries(dials.map((dial, i) => [dial, (id + i) % 2 ? 10 : -10])),
    name: { head: `${"BCDFGHJKLMNP"[id]}ệệệệ`, middle: "pệệệệ", legs: "tệệệệ" },
    story: { head: words, middle: words, legs: words },
    outfit: { hat: "crown", left: "cake", right: "cake" },
    .../diver|ballerina|pirate/.test(species) && { tone: "very_dark" },
  })),
  cover: { head: 11, middle: 9, legs: 10 },
  older_names: [],
};

test("the largest book goes from one browser to another, and gives the same sheets", async () => {
  await Promise.all([home.load(), away.load()]);
  await writeFile(join(folder, "largest.json"), JSON.stringify(largest));
  await openCopy(home, join(folder, "largest.json"));
  const copy = await download(home, "Save a copy");
  assert.deepEqual(JSON.parse(await readFile(copy, "utf8")), largest);
  await openCopy(away, copy);
  assert.equal(await sheets(away), await sheets(home));
  assert.ok(await shows(away, "Print 14 sheets"));
});

test("that copy is refused, and changes nothing, if it names a hat that doesn't exist", async () => {
  await writeFile(join(folder, "bowler.json"), JSON.stringify(largest).replace("crown", "bowler"));
  await choose(away, join(folder, "bowler.json"));
  await until(() => shows(away, "isn’t a whole copy"));
  assert.equal(await sheets(away), await sheets(home));
});

async function printed(tab) {
  await tab.click("Print and fold");
  return fingerprint(tab, ".sheet :is(path, text)", { withWords: true });
}

// These come from the last release that had no dressing up, so don't bring them up to date.
const undressed = [
  ["in the middle", () => 0, "ef237d6c7d7c5071"],
  ["at their ends", (id, i) => (id + i) % 2 ? 10 : -10, "eefd0d79cc51ede4"],
  ["at their other ends", (id, i) => (id + i) % 2 ? -10 : 10, "ddc61a33add49256"],
];

for (const [where, setting, expected] of undressed) {
  test(`an older copy or saved book prints as it did, with its dials ${where}`, async () => {
    const characters = kinds.split(" ").map((species, id) => ({
      id,
      species,
      coat: "lagoon",
      dials: Object.fromEntries(dials.map((dial, i) => [dial, setting(id, i)])),
      name: { head: `${"BCDFGHJKLMNP"[id]}o`, middle: "li", legs: "bop" },
      story: { head: `This ${species}`, middle: "hums", legs: "and hops." },
    }));

    const book = { characters, title: "Odd Bods", dedication: "" };
    await writeFile(join(folder, "older.json"), JSON.stringify({ ...book, older_names: [] }));
    await away.load();
    await openCopy(away, join(folder, "older.json"));
    assert.equal(await printed(away), expected);

    await away.click("Undo");
    await sleep(1000);
    await away.run((text) => {
      const key = Object.keys(localStorage).find((it) => localStorage[it].includes(`"characters"`));
      localStorage[key] = localStorage[key].replace(/\{"characters".*\}/, text);
    }, JSON.stringify(book));

    await away.load();
    assert.equal(await printed(away), expected);
    assert.ok(!await shows(away, "Save the unread text"));
  });
}

test("a huge file is refused", async () => {
  const film = join(folder, "film.mp4");
  await writeFile(film, "");
  await truncate(film, 300e6);
  await away.load();
  await choose(away, film);
  await until(() => shows(away, "isn’t a whole copy"));
});

test("a saved book that's damaged by hand is offered byte for byte, after each reload", async () => {
  await home.load();
  await home.click("Make characters");
  await home.click("Pea");
  await sleep(1000);
  const damaged = await home.run(() => {
    const key = Object.keys(localStorage).find((it) => localStorage[it].includes(`"characters"`));
    return localStorage[key] = localStorage[key].replace(/"eyes":-?\d+/, `"eyes":11`);
  });

  for (let visit = 0; visit < 2; visit++) {
    await home.load();

    // By now, anything that's brought back after a crash would have come.
    await sleep(1000);
    assert.ok(await shows(home, "so this is the sample book"));
    const offered = await download(home, "Save the unread text");
    assert.deepEqual(await readFile(offered), Buffer.from(damaged));
  }
});

test("neither a message nor a question is printed with the sheets, or in their place", async () => {
  await choose(home, join(folder, "film.mp4"));
  await until(() => shows(home, "isn’t a whole copy"));
  await choose(home, join(folder, "largest.json"));
  await until(() => shows(home, "Replace my book"));
  assert.ok(await shows(home, "so this is the sample book"));

  // The sheets would still take up their pages if they were hidden behind the question.
  await home.run(() => addEventListener("afterprint", () => {
    window.wasClear = document.querySelector("dialog[open]") === null;
  }));

  const { data } = await home.send("Page.printToPDF", { preferCSSPageSize: true });
  assert.equal([...atob(data).matchAll(/\/MediaBox/g)].length, 8);
  assert.equal(await home.run(() => window.wasClear), true);
});
