// Ways to work the book's page and read it back, which the scripts share.
import assert from "node:assert/strict";
import { createHash } from "node:crypto";
import { setTimeout as sleep } from "node:timers/promises";

export const printers = [
  "One side only",
  "Both sides, flipped on the short edge",
  "Both sides, flipped on the long edge",
];

// In landscape, and in pixels.
export const a4 = { width: 1123, height: 794 };

export async function until(isDone) {
  for (let tries = 0; !await isDone(); tries++) {
    assert.ok(tries < 300, `${isDone} never came true`);
    await sleep(100);
  }
}

export const shows = (tab, text) => tab.run((text) => document.body.innerText.includes(text), text);

export const castSize = (tab) => tab.run(() => document.querySelectorAll(".cast .tile").length);

export async function addCharacters(tab, kinds) {
  for (const kind of kinds) await tab.click("Add a character", `Add the ${kind}`);
}

// The settings go by the dials' labels, as in { Head: -10, Eyes: 10 }.
export async function turnDials(tab, settings) {
  for (const [label, setting] of Object.entries(settings)) {
    await tab.run((label, setting) => {
      const dial = document.querySelector(`.dial input[aria-label=${label}]`);
      dial.value = setting;
      for (const type of ["input", "change"]) {
        dial.dispatchEvent(new Event(type, { bubbles: true }));
      }
    }, label, setting);
  }
}

// The ids of clipping paths are made up on each visit, so markup is compared without them.
export const withoutClipIds = (markup) => markup.replaceAll(/ id="[^"]*"|url\(#[^)]*\)/g, "");

// A hash of the shapes and colors that a selector finds, from the back to the front.
export async function fingerprint(tab, selector, { withWords = false } = {}) {
  const drawn = await tab.run((selector, withWords) => {
    return [...document.querySelectorAll(selector)].map((it) => {
      return [it.getAttribute("d"), it.getAttribute("fill"), ...withWords ? [it.textContent] : []];
    });
  }, selector, withWords);

  return createHash("sha256").update(JSON.stringify(drawn)).digest("hex").slice(0, 16);
}
