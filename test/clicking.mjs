#!/usr/bin/env node
// Clicks as a computer that allows slow double-clicks does. A page test can't say how clicks count.
import assert from "node:assert/strict";
import { test } from "node:test";
import { openPageFor } from "./support/chromium.mjs";
import { castSize } from "./support/page.mjs";

// The click carries its own time, so a busy machine can't stretch the gap.
async function clickTakeOut(tab, timestamp, clickCount) {
  const place = await tab.run(() => {
    const button = [...document.querySelectorAll("button")]
      .find((it) => it.textContent.trim() === "Take out of the book");
    button.scrollIntoView({ block: "center" });
    const { x, y, width, height } = button.getBoundingClientRect();
    return { x: x + width / 2, y: y + height / 2 };
  });

  const click = { ...place, button: "left", clickCount, timestamp };
  for (const type of ["mousePressed", "mouseReleased"]) {
    await tab.send("Input.dispatchMouseEvent", { type, ...click });
  }
}

for (const [counted, secondCount, left] of [["a double-click", 2, 5], ["single clicks", 1, 4]]) {
  test(`two clicks 0.7 seconds apart that count as ${counted} leave ${left}`, async (t) => {
    const tab = await openPageFor(t);
    await tab.click("Make characters");
    const start = Date.now() / 1000;
    await clickTakeOut(tab, start, 1);
    await clickTakeOut(tab, start + 0.7, secondCount);
    assert.equal(await castSize(tab), left);
  });
}
