#!/usr/bin/env node
// The driving keys go by their place on the keyboard, and the commands by the letter that's typed or
// else by their place. A page test only has a keyboard on which those agree.
import assert from "node:assert/strict";
import { enter, letter, withPage } from "./chromium.mjs";

const isAt = (lever, end) => document.querySelector(`${lever} .track`)?.ariaValueNow === end;
const isGone = target => !document.querySelector(target);

const hasToast = () => document.querySelector(".toast")?.textContent.includes("firm ground already");
const ctrl = 2;

const drivingKeys = [
  ["KeyS", ".pedal", "-100"],
  ["KeyW", ".pedal", "100"],
  ["KeyA", ".steering", "-100"],
  ["KeyD", ".steering", "100"],
];

await withPage({}, async page => {
  await page.press(enter);
  await page.shows(".pedal");

  // A driving key drives and does nothing else, whatever it types. Dvorak has O in the place of S.
  for (const typed of ["o", "t", "m", "ы"]) {
    for (const [place, lever, end] of drivingKeys) {
      await page.keyDown(letter(typed, place));
      await page.until(`${place} drives when it types ${typed}`, isAt, lever, end);
      await page.keyUp(letter(typed, place));
      assert(await page.run(isGone, "[aria-pressed=true]"), `${place} muted the sound`);
    }
  }

  // The key that opens the picture closes it too, wherever it is, and with Caps Lock on.
  // Russian has щ in the place of O, and Dvorak has R there.
  const typingO = [letter("o"), letter("O"), letter("o", "Semicolon"), letter("o", "KeyR")];
  for (const key of [...typingO, letter("щ", "KeyO"), letter("r", "KeyO")]) {
    await page.press(key);
    await page.shows("#photograph");
    await page.press(key);
    await page.until(`${key.code} closes the picture`, isGone, "#photograph");
  }

  // Mute isn't heard behind the picture, so it shows that Ctrl kept the picture from opening.
  await page.press({ ...letter("r", "KeyO"), modifiers: ctrl });
  await page.press(letter("ь", "KeyM"));
  await page.shows("[aria-pressed=true]");

  // Neither Dvorak's reverse key nor a key with Ctrl closes the picture.
  await page.press(letter("r", "KeyO"));
  await page.shows("#photograph");
  await page.press(letter("o", "KeyS"));
  await page.press({ ...letter("r", "KeyO"), modifiers: ctrl });
  assert(!(await page.run(isGone, "#photograph")), "the picture was closed");
});

// The car is on firm ground, so a call for the tractor is answered in words.
await withPage({}, async page => {
  await page.press(enter);
  await page.shows(".pedal");
  for (const key of [letter("е", "KeyT"), letter("t", "KeyK")]) {
    await page.press(key);
    await page.until(`${key.key} calls the tractor`, hasToast);
    await page.until("the answer has gone", isGone, ".toast");
  }
});
