// Steps that the scripts share.
import { enter, up } from "./chromium.mjs";

// The pond has the menu's focus, so Enter starts it.
export async function startPond(page) {
  await page.press(enter);
  await page.shows(".pedal");
}

// Where the pedal or the steering is, from -100 to 100. This runs in the page.
export const positionOf = lever => Number(document.querySelector(`${lever} .track`)?.ariaValueNow);

export function untilLeverIsAt(page, lever, position, what = `${lever} is at ${position}`) {
  return page.until(what, `lever => (${positionOf})(lever) === ${position}`, lever);
}

// Holds the up key, and leaves it down once the pedal is on the floor.
export async function floorIt(page) {
  await page.keyDown(up);
  await untilLeverIsAt(page, ".pedal", 100);
}
