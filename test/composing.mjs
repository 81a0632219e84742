#!/usr/bin/env node
// Types through an input method, which a page test can't.
import assert from "node:assert/strict";
import { after, test } from "node:test";
import { openTab } from "./support/chromium.mjs";

const tab = await openTab();
after(() => tab.close());

test("a word that runs past the limit can still be finished, and is then cut to fit", async () => {
  await tab.load();
  await tab.click("Print and fold");
  await tab.run(() => document.querySelector("#dedication").focus());
  const start = "x".repeat(37);
  await tab.send("Input.insertText", { text: start });
  for (const text of ["に", "にほんごの", "にほんごのほん"]) {
    const end = text.length;
    await tab.send("Input.imeSetComposition", { text, selectionStart: end, selectionEnd: end });
  }

  await tab.send("Input.insertText", { text: "日本語の本" });
  await tab.load();
  await tab.click("Print and fold");
  assert.equal(await tab.run(() => document.querySelector("#dedication").value), `${start}日本語`);
});
