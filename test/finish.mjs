#!/usr/bin/env node
// All of a finished picture's dialog shows without scrolling, in every window and on every lake.
// Only the pond is driven. The other lakes' words, and longer figures, are then put in its place.
import assert from "node:assert/strict";
import { withPage } from "./chromium.mjs";
import { positionOf, startPond } from "./player.mjs";

// Each window, and the narrowest that its picture may be.
const windows = [
  [390, 800, 332], [360, 640, 303], [320, 568, 265], [740, 360, 415], [667, 375, 345],
  [568, 320, 250], [800, 600, 660], [768, 1024, 695], [1280, 800, 998],
];

// Every frame counts as a tenth of a second, so the drive is quick, and the same on any machine.
const before = `{
  const request = requestAnimationFrame;
  let frames = 0, latest;
  requestAnimationFrame = draw => request(time => {
    if (time !== latest) [frames, latest] = [frames + 1, time];
    draw(frames * 100);
  });
  window.positionOf = ${positionOf};
}`;

// Steers by the compass with the pedal in the green, and backs up for another run after a stall.
async function driveOut() {
  const find = target => document.querySelector(target);
  const metres = () => find(".progress div:nth-child(2) dd").textContent;
  const send = (type, code) =>
    find("main").dispatchEvent(new KeyboardEvent(type, { key: code, code, bubbles: true }));

  async function feather(pedal, green, steers) {
    const compass = find(".compass")?.ariaLabel;
    if (!compass) return;
    const keys = [];
    if (Math.abs(positionOf(".pedal")) < parseInt(find(green).style.height)) keys.push(pedal);
    if (steers && parseInt(compass) > 3) keys.push(/left$/.test(compass) ? "KeyA" : "KeyD");
    for (const key of keys) send("keydown", key);
    await new Promise(requestAnimationFrame);
    for (const key of keys) send("keyup", key);
  }

  while (find(".compass")) {
    const from = metres();
    for (let i = 0; i < 20; i++) await feather("KeyW", ".safe.ahead", true);
    if (metres() !== from) continue;
    for (let i = 0; i < 24; i++) await feather("KeyS", ".safe.astern", false);
  }
}

const lakeNames = () => [...document.querySelectorAll(".lakes button")].map(it => it.ariaLabel);

function reword(onward, time, figures) {
  const say = (element, words) => (element.firstChild.data = words);
  say(document.querySelector("#verdict"), `Out of the lake bed in ${time}`);
  say(document.querySelector(".overhead button.primary"), onward);
  document.querySelectorAll(".ledger dd").forEach((figure, i) => say(figure, figures[i]));
}

function measure() {
  const dialog = document.querySelector(".overhead");
  const boxes = target =>
    [...dialog.querySelectorAll(target)].map(it => it.getBoundingClientRect());
  const parts = boxes("h2, #photograph, .ledger > div, button");
  const isInside = (it, frame) =>
    it.left >= frame.left && it.right <= frame.right &&
    it.top >= frame.top && it.bottom <= frame.bottom;
  const overlap = (a, b) =>
    a.left < b.right && b.left < a.right && a.top < b.bottom && b.top < a.bottom;
  const shortestSide = target => Math.min(...boxes(target).flatMap(it => [it.width, it.height]));
  const frames = [dialog.getBoundingClientRect(), new DOMRect(0, 0, innerWidth, innerHeight)];
  return {
    overflow: dialog.scrollHeight - dialog.clientHeight + dialog.scrollWidth - dialog.clientWidth,
    shown: parts.filter(it => it.width > 0 && frames.every(frame => isInside(it, frame))).length,
    overlaps: parts.some((it, i) => parts.slice(0, i).some(other => overlap(it, other))),
    picture: boxes("#photograph")[0].width,
    choice: shortestSide(".row button"),
    zoom: shortestSide(".zoomable-buttons button"),
  };
}

await withPage({ before }, async page => {
  await page.resize(568, 320);
  const lakes = await page.run(lakeNames);
  const waysOn = [...lakes.slice(1).map(lake => `On to ${lake}`), "Choose a lake"];
  await startPond(page);
  await page.run(driveOut);
  await page.shows(".overhead[open] .badge");
  await page.until("the dialog is still", () => document.getAnimations().length === 0);

  for (const byTouch of [true, false]) {
    await page.call("Emulation.setTouchEmulationEnabled", { enabled: byTouch });
    assert.equal(await page.run(() => matchMedia("(pointer: coarse)").matches), byTouch);
    for (const [width, height, leastPicture] of windows) {
      await page.resize(width, height);
      for (const onward of waysOn) {
        await page.run(reword, onward, "100:00", ["188,888 L", "188,888 L", "400 L", "100", "100"]);
        const seen = await page.run(measure);
        const where = JSON.stringify({ width, height, byTouch, onward, seen });

        // There's a heading, a picture, five figures and six buttons.
        assert(seen.overflow === 0 && seen.shown === 13 && !seen.overlaps, `no fit: ${where}`);
        assert(seen.picture >= leastPicture, `a small picture: ${where}`);
        assert(seen.choice >= (byTouch ? 44 : 32) && seen.zoom >= 32, `a small button: ${where}`);
      }
    }
  }
});
