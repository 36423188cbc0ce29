#!/usr/bin/env node
// The driving keys go by their place on the keyboard, and the commands by the letter that's typed.
// A page test only has a keyboard on which those agree.
import assert from "node:assert/strict";
import { enter, letter, withPage } from "./chromium.mjs";

const isAt = (lever, end) => document.querySelector(`${lever} .track`)?.ariaValueNow === end;
const isGone = target => !document.querySelector(target);

const drivingKeys = [
  ["KeyS", ".pedal", "-100"],
  ["KeyW", ".pedal", "100"],
  ["KeyA", ".steering", "-100"],
  ["KeyD", ".steering", "100"],
];

await withPage({}, async page => {
  await page.press(enter);
  await page.shows(".pedal");

  // A driving key drives and does nothing else, whatever it types. Dvorak has O in the place of S.
  for (const typed of ["o", "t", "m", "ы"]) {
    for (const [place, lever, end] of drivingKeys) {
      await page.keyDown(letter(typed, place));
      await page.until(`${place} drives when it types ${typed}`, isAt, lever, end);
      await page.keyUp(letter(typed, place));
      assert(await page.run(isGone, "[aria-pressed=true]"), `${place} muted the sound`);
    }
  }

  // The key that opens the picture closes it too, wherever it is, and with Caps Lock on.
  for (const key of [letter("o"), letter("O"), letter("o", "Semicolon"), letter("o", "KeyR")]) {
    await page.press(key);
    await page.shows("#photograph");
    await page.press(key);
    await page.until(`${key.code} closes the picture`, isGone, "#photograph");
  }
});
