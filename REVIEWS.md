# Reviews

## 2027-01-09, of 77f4f57

Two bugs, both on touch screens. They were seen in Chromium with touch emulation and the DevTools protocol's touch input, and not on a real phone.

### Bugs, worst first

**1. While a thumb is on the pedal or the steering, no button works, so the tractor can't be called off.**
- Input: a touch screen of 568 by 320. In Miller's Pond, hold the pedal fully forward for 15 seconds, let go, and tap Tractor. Put one finger on the steering and keep it there. At once, while the button is yellow and labelled "Call off", tap it with another finger.
- Right answer: 20 seconds come off the clock, Rescues is 0, and the notice says "Tractor called off. No time lost." README.md says that the button reads "Call off" whenever a press would do that, and that a press that can do nothing says why. The game is driven with two thumbs, and the ticket is about a slip of one of them.
- What it did: nothing, with no notice. The car was hauled back, and the 20 seconds and the rescue stood.
- Likewise, with one finger holding the pedal in the bogged car, taps on Tractor, Pick up, Lay, Mute, Overhead and Menu all did nothing and said nothing. With that finger lifted, Pick up and Tractor worked.

**2. On a small touch screen the finished picture's dialog doesn't fit, and opens with the time out of sight.**
- Input: a touch screen of 568 by 320. Drive Miller's Pond to the ramp, and wait for the picture.
- Right answer: all of it shows, as it does at that size with a mouse. README.md says "Everything fits on a phone, even sideways at 568 by 320."
- What it did: the dialog had 361 pixels of content in 312, and opened scrolled down by 38. "Out of the lake bed in 0:28", "Your best" and the zoom buttons were off the top, until it was scrolled back. At 320 by 568 it had 610 in 555, and lost the heading's first line and most of the zoom buttons.

### For the owner to decide

- **A finished picture is lost with one press, even if it hasn't been saved.** It opens by itself with the focus on "On to" the next lake. That button and "Drive it again" ask nothing, and nor does a reload. README.md allows this.
- **A rescue can cost 20 seconds and hardly move the car,** since a packed rut counts as firm. In random driving, 225 of 1,858 rescues moved it under half a metre. The dashed outline is the only warning, and by the time that the car moves, it's too late to call off.
- **A notice stays over the overhead picture for its three seconds.** Call off and open the picture at 320 by 568 or 360 by 640, and the notice's × is partly on the picture, which no button is meant to cover.

### Tried, and found nothing

- The rules: 240 random drives of up to ten minutes, on all four lakes, with planks, rescues and call-offs. The clock added up, the car stayed on the map, no haul went more than about 3 mm into anything, and unbroken crust and the ramp took no ruts.
- Dead ends: 160 more drives, trying to get away after each rescue and each stall on firm ground. A few places took several turns, or another rescue, but none held the car for good.
- The built page: ten minutes of random keys, with 70 calls, 29 call-offs and 28 plank moves. The clock added up on every frame, dug equalled piled, and there were no errors.
- Double clicks, double taps and a held Enter, where a button that discards a crossing appears under the pointer or takes the focus. None lost the crossing.
- Finishing with the browser's storage full or blocked, and the driving screen's layout by touch in eight sizes.
