#!/usr/bin/env node
// A browser may make no image of a canvas, as when it's short of memory. A page test's always does.
import assert from "node:assert/strict";
import { letter, withPage } from "./chromium.mjs";
import { startPond } from "./player.mjs";

const before = `HTMLCanvasElement.prototype.toBlob = done => done(null)`;

// The page keeps the notice's words and its times, so that a slow machine can't miss them.
function saveAndWatch() {
  const list = document.querySelector(".toasts");
  new MutationObserver(() => {
    const words = list.querySelector(".toast > span")?.textContent;
    if (words) window.notice ??= { words, came: performance.now() };
    else if (window.notice) window.notice.went ??= performance.now();
  }).observe(list, { childList: true });
  [...document.querySelectorAll("button")].find(it => it.textContent === "Save picture").click();
}

await withPage({ before }, async page => {
  await startPond(page);
  await page.press(letter("o"));
  await page.shows("#photograph");
  await page.run(saveAndWatch);
  await page.until("the notice has come and gone", () => window.notice?.went);

  // The other notices last for three seconds.
  const { words, came, went } = await page.run(() => window.notice);
  assert.equal(words, "This browser wouldn’t save the picture.");
  assert(went - came > 4000, `the notice only stayed for ${went - came} ms`);
  assert(await page.run(() => !!document.querySelector(".overhead[open]")), "the picture closed");
});
