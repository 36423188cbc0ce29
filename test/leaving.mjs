#!/usr/bin/env node
// The browser asks before a crossing is left. A page test always agrees, so this one stays.
import assert from "node:assert/strict";
import { withPage } from "./chromium.mjs";
import { floorIt, startPond, untilLeverIsAt } from "./player.mjs";

const litres = () => parseInt(document.querySelector(".water dd").textContent);

const waysToLeave = {
  reload: () => void setTimeout(() => location.reload()),
  back: () => void setTimeout(() => history.back()),
};

// Chromium takes the window's focus to ask. No standard says that it must, so this hides that.
const before = `addEventListener("blur", event => event.stopImmediatePropagation(), true)`;

await withPage({ before }, async page => {
  await startPond(page);
  for (const [way, leave] of Object.entries(waysToLeave)) {
    // The key is released while the question is up, so the page never hears of that.
    await floorIt(page);
    const water = await page.run(litres);
    const asked = page.next("Page.javascriptDialogOpening");
    await page.run(leave);
    assert.equal((await asked).type, "beforeunload");
    await page.call("Page.handleJavaScriptDialog", { accept: false });

    await untilLeverIsAt(page, ".pedal", 0, `the pedal springs back after ${way}`);
    assert(water < 400 && (await page.run(litres)) <= water, `${way} refilled the car`);
  }
});
