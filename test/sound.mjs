#!/usr/bin/env node
// A browser keeps a page silent until it's been clicked or typed in, and Escape doesn't count.
import { escape, up, withPage } from "./chromium.mjs";

const flags = ["--autoplay-policy=document-user-activation-required"];

// This keeps hold of the page's audio, so that the test can see whether it's playing.
const before = `window.AudioContext = class extends AudioContext {
  constructor() { super(); window.audio = this; }
}`;

const isPlaying = () => window.audio?.state === "running";

async function middleOfPedal(page) {
  const measure = () => document.querySelector(".pedal").getBoundingClientRect().toJSON();
  const box = await page.run(measure);
  return { x: box.x + box.width / 2, y: box.y + box.height / 2 };
}

const waysToDrive = {
  key: page => page.press(up),
  async mouse(page) {
    const at = await middleOfPedal(page);
    await page.call("Input.dispatchMouseEvent", { type: "mousePressed", button: "left", ...at });
  },
  async finger(page) {
    const touchPoints = [await middleOfPedal(page)];
    await page.call("Input.dispatchTouchEvent", { type: "touchStart", touchPoints });
    await page.call("Input.dispatchTouchEvent", { type: "touchEnd", touchPoints: [] });
  },
};

// However the sound came to be stopped, the next touch of the controls brings it back.
for (const [way, drive] of Object.entries(waysToDrive)) {
  await withPage({ flags, before }, async page => {
    await page.press(escape);
    await page.shows(".pedal");
    await page.until("the page has set up its sound", () => !!window.audio);
    await drive(page);
    await page.until(`a ${way} starts the sound`, isPlaying);

    // A phone call would do this.
    await page.run(() => void window.audio.suspend());
    await page.until("the sound has stopped", () => window.audio.state === "suspended");
    await drive(page);
    await page.until(`a ${way} brings the sound back`, isPlaying);
  });
}
