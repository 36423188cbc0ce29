#!/usr/bin/env node
// The driving keys go by their place on the keyboard, and the commands by the letter that's typed.
// A page test only has a keyboard on which those agree.
import { enter, letter, withPage } from "./chromium.mjs";

const isAt = (lever, end) => document.querySelector(`${lever} .track`)?.ariaValueNow === end;

await withPage({}, async page => {
  await page.press(enter);
  await page.shows(".pedal");

  // On a Dvorak keyboard, the key in the place of S types an O.
  await page.keyDown(letter("o", "KeyS"));
  await page.until("the car reverses", isAt, ".pedal", "-100");
});
