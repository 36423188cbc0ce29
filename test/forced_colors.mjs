#!/usr/bin/env node
// With forced colors, as in Windows' high contrast, a browser takes away every background. A page
// test can't turn them on, and can only read a canvas's pixels.
import assert from "node:assert/strict";
import { setTimeout as sleep } from "node:timers/promises";
import { inflateSync } from "node:zlib";
import { withPage } from "./chromium.mjs";
import { floorIt, startPond } from "./player.mjs";

// This stops the game, so that the screen holds still.
const before = `{
  const request = requestAnimationFrame;
  requestAnimationFrame = draw => request(time => window.isStopped || draw(time));
}`;

async function setColors(page, forced, theme) {
  const features = [
    { name: "forced-colors", value: forced },
    { name: "prefers-color-scheme", value: theme },
  ];
  await page.call("Emulation.setEmulatedMedia", { features });
}

// A point inside something, and off the middle lines where a knob or a mark may be.
function pointIn(target) {
  const box = document.querySelector(target).getBoundingClientRect();
  return { x: Math.floor(box.x + box.width * 0.3), y: Math.floor(box.y + box.height * 0.7) };
}

// A PNG of one pixel holds a filter's number, and then the color.
async function colorOf(page, target) {
  const clip = { ...(await page.run(pointIn, target)), width: 1, height: 1, scale: 1 };
  const png = Buffer.from((await page.call("Page.captureScreenshot", { clip })).data, "base64");
  const chunks = [];
  for (let at = png.indexOf("IDAT"); at >= 0; at = png.indexOf("IDAT", at + 4)) {
    chunks.push(png.subarray(at + 4, at + 4 + png.readUInt32BE(at - 4)));
  }

  return [...inflateSync(Buffer.concat(chunks)).subarray(1, 4)];
}

function luminance(color) {
  const [red, green, blue] = color.map(part => (part / 255) ** 2.2);
  return 0.2126 * red + 0.7152 * green + 0.0722 * blue + 0.05;
}

// It's plain to see if it has the contrast that WCAG asks for, with what's behind it.
async function assertPlain(page, target, theme) {
  const setVisibility = (it, value) => void (document.querySelector(it).style.visibility = value);
  const shown = await colorOf(page, target);
  await page.run(setVisibility, target, "hidden");
  const behind = await colorOf(page, target);
  await page.run(setVisibility, target, "");
  const [dim, bright] = [shown, behind].map(luminance).sort((a, b) => a - b);
  assert(bright / dim >= 3, `${target} is ${shown} on ${behind} in the ${theme} theme`);
}

const usualColors = {
  ".safe.ahead": [93, 138, 63],
  ".pedal .knob": [244, 233, 210],
  ".steering .knob": [244, 233, 210],
  ...Object.fromEntries([1, 2, 3, 4].map(n => [`li:nth-child(${n}) .tyre span`, [169, 209, 120]])),
};

async function setOff(page) {
  await page.resize(1280, 800);
  await startPond(page);
  await floorIt(page);
}

async function stopGame(page) {
  await page.run(() => void (window.isStopped = true));

  // The green band takes a moment to settle.
  await sleep(300);
}

await withPage({ before }, async page => {
  await setOff(page);
  await stopGame(page);
  for (const [target, color] of Object.entries(usualColors)) {
    assert.deepEqual(await colorOf(page, target), color, target);
  }

  for (const theme of ["light", "dark"]) {
    await setColors(page, "active", theme);
    for (const target of Object.keys(usualColors)) await assertPlain(page, target, theme);
  }
});

// Whatever says something by its background alone, and not by words or an icon.
function findMarks() {
  const marks = [...document.querySelectorAll(".panel :empty")].filter(it => {
    const { backgroundColor, backgroundImage } = getComputedStyle(it);
    return backgroundColor !== "rgba(0, 0, 0, 0)" || backgroundImage !== "none";
  });

  marks.forEach((mark, i) => (mark.dataset.mark = i));
  return marks.map((_, i) => `[data-mark="${i}"]`);
}

// In the silt the band is short, the knob is past it, and the tyres are soft or spinning.
await withPage({ before }, async page => {
  const isBogged = () => /Silt 2\d/.test(document.querySelector(".wheels").textContent);
  await setOff(page);
  await page.until("the car is bogged", isBogged);
  await stopGame(page);
  const marks = await page.run(findMarks);
  assert(marks.length >= 8, "there are two bands, two knobs and four levels");
  for (const theme of ["light", "dark"]) {
    await setColors(page, "active", theme);
    for (const mark of marks) await assertPlain(page, mark, theme);
  }
});
