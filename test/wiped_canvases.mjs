#!/usr/bin/env node
// A browser wipes every canvas when its graphics process restarts, as it may on waking from sleep.
import { enter, letter, withPage } from "./chromium.mjs";

// These give the canvases a GPU to lose, even on a machine that has none.
const flags = [
  "--enable-gpu",
  "--enable-unsafe-swiftshader",
  "--ignore-gpu-blocklist",
  "--use-angle=swiftshader",
];

// Only a canvas that has been drawn on has anything to lose, so this watches the one that's shown.
async function wipe(page, shown) {
  await page.run(target => {
    window.isRestored = false;
    document.querySelector(target).oncontextrestored = () => (window.isRestored = true);
  }, shown);

  await page.call("Browser.crashGpuProcess");
  await page.until("the canvases have been wiped", () => window.isRestored);
}

// Whatever has been wiped is black, and nothing in the game is. This reads a copy, since a canvas
// that's read often is moved off the GPU.
function isWhole(target) {
  const pen = new OffscreenCanvas(200, 120).getContext("2d");
  pen.drawImage(document.querySelector(target), 0, 0, 200, 120);
  const { data } = pen.getImageData(0, 0, 200, 120);
  return data.every((red, i) => i % 4 !== 0 || red > 0);
}

// The wipe may come on any screen, and all that's seen afterward has to be whole.
const screens = { menu: [], driving: [enter], overhead: [enter, letter("o")] };
for (const [screen, keys] of Object.entries(screens)) {
  await withPage({ flags }, async page => {
    for (const key of keys) await page.press(key);
    const shown = screen === "overhead" ? "#photograph" : ".stage";
    await page.shows(shown);
    await page.until(`the ${screen} screen is first drawn`, isWhole, shown);
    await wipe(page, shown);
    await page.until(`the ${screen} screen is whole again`, isWhole, shown);

    for (const key of screens.overhead.slice(keys.length)) await page.press(key);
    await page.shows("#photograph");
    await page.until("the picture has all its ground", isWhole, "#photograph");
  });
}
