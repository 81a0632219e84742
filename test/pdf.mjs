#!/usr/bin/env node
// Prints the built page to PDF. A page test can't see where the browser breaks pages, and one blank
// or split page would put every later front on a back.
import assert from "node:assert/strict";
import { after, afterEach, test } from "node:test";
import { openTab } from "./support/chromium.mjs";
import { printers } from "./support/page.mjs";

const tab = await openTab();
after(() => tab.close());

// The choice of printer is saved.
afterEach(() => tab.run(() => localStorage.clear()));

// In millimeters, and upright, so that it's up to the page to ask for landscape.
const papers = { A4: [210, 297], Letter: [215.9, 279.4] };

async function expectPages(count) {
  for (const [name, [width, height]] of Object.entries(papers)) {
    const { data } = await tab.send("Page.printToPDF", {
      paperWidth: width / 25.4,
      paperHeight: height / 25.4,
      preferCSSPageSize: true,
    });

    const pages = [...atob(data).matchAll(/\/MediaBox \[0 0 ([\d.]+) ([\d.]+)\]/g)];
    assert.equal(pages.length, count, `pages of ${name}`);
    for (const [, across, down] of pages) {
      const isSideways = Math.hypot(across * 25.4 / 72 - height, down * 25.4 / 72 - width) < 1;
      assert.ok(isSideways, `a page of ${name} is ${across} by ${down} points`);
    }
  }
}

test("each side is one page in landscape, with any printer", async () => {
  await tab.load();
  await tab.click("Print and fold");
  for (const printer of printers) {
    await tab.click(printer);
    await expectPages(8);
  }
});

test("the browser's own Print command gets the same pages from the other rooms", async () => {
  await tab.load();
  await expectPages(8);
  await tab.click("Make characters");
  await tab.click("Add a character");
  await expectPages(8);
});

test("the Print button asks the browser to print", async () => {
  await tab.load();
  await tab.click("Print and fold");
  await tab.run(() => { window.print = () => { window.wasAsked = true; }; });
  await tab.click("Print 8 sheets");
  assert.ok(await tab.run(() => window.wasAsked));
});
