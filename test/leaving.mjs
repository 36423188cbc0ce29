#!/usr/bin/env node
// The browser asks before a crossing is left. A page test always agrees, so this one stays.
import assert from "node:assert/strict";
import { enter, up, withPage } from "./chromium.mjs";

const isPedalAt = end => document.querySelector(".pedal .track").ariaValueNow === end;
const litres = () => parseInt(document.querySelector(".water dd").textContent);

const waysToLeave = {
  reload: () => void setTimeout(() => location.reload()),
  back: () => void setTimeout(() => history.back()),
};

// Chromium takes the window's focus to ask. No standard says that it must, so this hides that.
const before = `addEventListener("blur", event => event.stopImmediatePropagation(), true)`;

await withPage({ before }, async page => {
  await page.press(enter);
  await page.shows(".pedal");
  for (const [way, leave] of Object.entries(waysToLeave)) {
    // The key is released while the question is up, so the page never hears of that.
    await page.keyDown(up);
    await page.until("the pedal is on the floor", isPedalAt, "100");
    const water = await page.run(litres);
    const asked = page.next("Page.javascriptDialogOpening");
    await page.run(leave);
    assert.equal((await asked).type, "beforeunload");
    await page.call("Page.handleJavaScriptDialog", { accept: false });

    await page.until(`the pedal springs back after ${way}`, isPedalAt, "0");
    assert(water < 400 && (await page.run(litres)) <= water, `${way} refilled the car`);
  }
});
