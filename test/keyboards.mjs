#!/usr/bin/env node
// The driving keys go by their place on the keyboard, and the commands by the letter that's typed or
// else by their place. A page test only has a keyboard on which those agree.
import assert from "node:assert/strict";
import { letter, up, withPage } from "./chromium.mjs";
import { positionOf, startPond, untilLeverIsAt } from "./player.mjs";

const isGone = target => !document.querySelector(target);

const hasToast = () => document.querySelector(".toast")?.textContent.includes("firm ground already");
const says = words => document.querySelector(".toasts").textContent.includes(words);
const figure = name =>
  [...document.querySelectorAll("dt")].find(it => it.textContent === name).nextSibling.textContent;
const ctrl = 2;

const drivingKeys = [
  ["KeyS", ".pedal", -100],
  ["KeyW", ".pedal", 100],
  ["KeyA", ".steering", -100],
  ["KeyD", ".steering", 100],
];

await withPage({}, async page => {
  await startPond(page);

  // A driving key drives and does nothing else, whatever it types. Dvorak has O in the place of S.
  for (const typed of ["o", "t", "m", "p", "l", "ы"]) {
    for (const [place, lever, end] of drivingKeys) {
      await page.keyDown(letter(typed, place));
      await untilLeverIsAt(page, lever, end, `${place} drives when it types ${typed}`);
      await page.keyUp(letter(typed, place));
      assert(await page.run(isGone, "[aria-pressed=true]"), `${place} muted the sound`);
    }
  }

  // The key that opens the picture closes it too, wherever it is, and with Caps Lock on.
  // Russian has щ in the place of O, and Dvorak has R there.
  const typingO = [letter("o"), letter("O"), letter("o", "Semicolon"), letter("o", "KeyR")];
  for (const key of [...typingO, letter("щ", "KeyO"), letter("r", "KeyO")]) {
    await page.press(key);
    await page.shows("#photograph");
    await page.press(key);
    await page.until(`${key.code} closes the picture`, isGone, "#photograph");
  }

  // Mute isn't heard behind the picture, so it shows that Ctrl kept the picture from opening.
  await page.press({ ...letter("r", "KeyO"), modifiers: ctrl });
  await page.press(letter("ь", "KeyM"));
  await page.shows("[aria-pressed=true]");

  // Neither Dvorak's reverse key nor a key with Ctrl closes the picture.
  await page.press(letter("r", "KeyO"));
  await page.shows("#photograph");
  await page.press(letter("o", "KeyS"));
  await page.press({ ...letter("r", "KeyO"), modifiers: ctrl });
  assert(!(await page.run(isGone, "#photograph")), "the picture was closed");
});

// The car is on firm ground, so a call for the tractor is answered in words.
await withPage({}, async page => {
  await startPond(page);
  for (const key of [letter("е", "KeyT"), letter("t", "KeyK")]) {
    await page.press(key);
    await page.until(`${key.key} calls the tractor`, hasToast);
    await page.until("the answer has gone", isGone, ".toast");
  }
});

// In the silt, the Russian key in the place of T calls the tractor and calls it off. The tractor
// hooks on after a second and a half of frames, so both presses are sent without waiting.
await withPage({}, async page => {
  await startPond(page);
  await page.keyDown(up);
  await page.shows(".wheels .soft:last-child");
  const key = letter("е", "KeyT");
  await Promise.all([page.keyDown(key), page.keyUp(key), page.keyDown(key), page.keyUp(key)]);
  await page.until("the tractor is called off", says, "Tractor called off. No time lost.");
  assert.equal(await page.run(figure, "Rescues"), "0");
});

// The pond has a plank in reach of the start. Russian has з and д in the places of P and L, and
// Dvorak has L in the place of P, and P in the place of R.
const isReady = label => document.querySelector(`[aria-label="${label}"]`).ariaDisabled !== "true";
const carries = count => document.querySelector(".progress").textContent.endsWith(`${count} of 2`);

for (const [pickUp, lay] of [
  [letter("з", "KeyP"), letter("д", "KeyL")],
  [letter("p", "KeyR"), letter("l", "KeyP")],
]) {
  await withPage({}, async page => {
    await startPond(page);
    await page.keyDown(up);
    await page.until("the pedal is off zero", positionOf, ".pedal");
    await page.keyUp(up);
    await untilLeverIsAt(page, ".pedal", 0);
    await page.until("a plank can be picked up", isReady, "Pick up");

    await page.press(lay);
    await page.until(`${lay.key} finds the roof empty`, says, "The roof is empty.");
    assert(await page.run(carries, 0), `${lay.key} picked up a plank`);
    await page.press(pickUp);
    await page.until(`${pickUp.key} picks up`, carries, 1);
    await page.press(lay);
    await page.until(`${lay.key} lays`, carries, 0);
  });
}
