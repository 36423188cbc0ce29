#!/usr/bin/env node
// A browser keeps a page silent until it's been clicked or typed in, and Escape doesn't count.
import { escape, up, withPage } from "./chromium.mjs";

const flags = ["--autoplay-policy=document-user-activation-required"];

// This keeps hold of the page's audio, so that the test can see whether it's playing.
const before = `window.AudioContext = class extends AudioContext {
  constructor() { super(); window.audio = this; }
}`;

const isPlaying = () => window.audio?.state === "running";

await withPage({ flags, before }, async page => {
  await page.press(escape);
  await page.shows(".pedal");
  await page.until("the page has set up its sound", () => !!window.audio);
  await page.press(up);
  await page.until("the engine can be heard", isPlaying);
});
