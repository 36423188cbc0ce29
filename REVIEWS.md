# Reviews

## 2027-01-09, second review, of 0bb44ed

Three more bugs, all seen in the built page in Chromium, with touch emulation for the phone sizes. The code hasn't changed since the first review, below, so its two bugs still stand.

### Bugs, worst first

**1. On an upright phone, the car goes out of sight behind the dashboard near the south bank.**
- Input: a window of 390 by 800. In Heron Reservoir, hold ↑ and → for 3.5 seconds, then ↑ alone for 6.5 more, and let go. The car bogs down just south of the two planks in the first mire.
- Right answer: the car can be seen wherever it can be driven. The player has to see which way it points, and its ruts, to rock it out. README.md says "Everything fits on a phone."
- What it did: the advice and the Pick up button covered all but a sliver of the car, and the steering covered the gauge that floats by it. The advice said "Stuck? Pick up the outlined plank, rock it…", on top of the car. Nothing pans the view.
- It was much the same at 320 by 568, 360 by 640 and 390 by 664, and most of the car was covered at 800 by 600. At 360 by 640 it also happened in Miller's Pond (→ for 2.1 of the 10 seconds) and The Clay Pit (3.3). The car could be seen at 568 by 320.

**2. On a small screen the oldest notice shows, and hides newer ones, so a press gets the wrong answer or none.**
- Input: a window of 568 by 320 or 360 by 640. In Miller's Pond, floor it for 15 seconds. Tap Tractor, then Lay, then "Call off", before the tractor hooks on.
- Right answer: "Tractor called off. No time lost." The ticket says that a notice confirms it, and README.md that a refusal says why.
- What it did: the 20 seconds came off, but the only notice said "Wait until the tractor has let go."
- Likewise, at 390 by 800, call off and then tap Lay. The notice still says "Tractor called off", and not "The roof is empty." At 1280 by 800 both show.
- Or call, call off and call again at once, and press once more just after the tractor hooks on. That should say that it's too late. No notice showed at all, until the call-off's three seconds had run out.

**3. Four keyboard layouts have no key for one of the commands.** They're all rare, and the buttons still work.
- Input: German (Dvorak), French (Dvorak), Latvian (modern) or Finnish (DAS). I went through the 750 layouts in XKB, Linux's list, by README.md's rule for keys, and sent the page the key events of the four that came up short.
- Right answer: README.md says "Every keyboard has keys for the planks, the tractor, the picture and mute." The page follows the order of keys that's given there, but that order doesn't keep this promise.
- What it did: in the first three, no key opens the picture. The key that types O is in a driving place. The key in O's place calls the tractor in German, for 20 seconds, mutes in French, and lays a plank in Latvian. In Finnish no key lays a plank: L is in a driving place, and the key in L's place opens the picture.

### For the owner to decide

- **With forced colors, as in Windows' high contrast, the levers and the tyres' gauges are blank.** In Chromium's emulation of it, the pedal and the steering were white on near-white, with no green band and hardly a knob. The gauge by the car still shows on soft ground.
- **A very small window loses controls off the right edge.** At 412 by 380, about half of a phone's split screen, Menu and the pedal run 72 pixels past it. They run 12 past at 280 by 653, and 4 at 480 by 320.

### Tried, and found nothing

- The saved file, after 14 minutes on the clock with 12 rescues and 12 planks laid, and saved while zoomed in. It had the whole lake, and its caption was right and fitted.
- Two tabs: a quicker time stored from another tab during a crossing was kept, as was another lake's, and the slower finish wasn't called "Your best".
- Opening the menu or the picture in the moment after finishing, driving a lake again, and declining to give up. The best time was kept, and the new lake bed was clean.
- Letting go of the pedal outside the window, with a second mouse button down, behind the picture, and after a resize. It never stuck.
- The keys, after clicking the lake bed, dismissing a notice, closing the menu, and zooming and dragging the picture.
- Resting the mouse on "Tractor called off" and calling again. The notice didn't come back after the rescue.
- The driving screen by touch in 33 other sizes, from 568 by 232 to 3440 by 1440. No panel or button overlapped another or left the window.

## 2027-01-09, of 77f4f57

Two bugs, both on touch screens. They were seen in Chromium with touch emulation and the DevTools protocol's touch input, and not on a real phone.

### Bugs, worst first

**1. While a thumb is on the pedal or the steering, no button works, so the tractor can't be called off.**
- Input: a touch screen of 568 by 320. In Miller's Pond, hold the pedal fully forward for 15 seconds, let go, and tap Tractor. Put one finger on the steering and keep it there. At once, while the button is yellow and labelled "Call off", tap it with another finger.
- Right answer: 20 seconds come off the clock, Rescues is 0, and the notice says "Tractor called off. No time lost." README.md says that the button reads "Call off" whenever a press would do that, and that a press that can do nothing says why. The game is driven with two thumbs, and the ticket is about a slip of one of them.
- What it did: nothing, with no notice. The car was hauled back, and the 20 seconds and the rescue stood.
- Likewise, with one finger holding the pedal in the bogged car, taps on Tractor, Pick up, Lay, Mute, Overhead and Menu all did nothing and said nothing. With that finger lifted, Pick up and Tractor worked.

**2. On a small touch screen the finished picture's dialog doesn't fit, and opens with the time out of sight.**
- Input: a touch screen of 568 by 320. Drive Miller's Pond to the ramp, and wait for the picture.
- Right answer: all of it shows, as it does at that size with a mouse. README.md says "Everything fits on a phone, even sideways at 568 by 320."
- What it did: the dialog had 361 pixels of content in 312, and opened scrolled down by 38. "Out of the lake bed in 0:28", "Your best" and the zoom buttons were off the top, until it was scrolled back. At 320 by 568 it had 610 in 555, and lost the heading's first line and most of the zoom buttons.

### For the owner to decide

- **A finished picture is lost with one press, even if it hasn't been saved.** It opens by itself with the focus on "On to" the next lake. That button and "Drive it again" ask nothing, and nor does a reload. README.md allows this.
- **A rescue can cost 20 seconds and hardly move the car,** since a packed rut counts as firm. In random driving, 225 of 1,858 rescues moved it under half a metre. The dashed outline is the only warning, and by the time that the car moves, it's too late to call off.
- **A notice stays over the overhead picture for its three seconds.** Call off and open the picture at 320 by 568 or 360 by 640, and the notice's × is partly on the picture, which no button is meant to cover.

### Tried, and found nothing

- The rules: 240 random drives of up to ten minutes, on all four lakes, with planks, rescues and call-offs. The clock added up, the car stayed on the map, no haul went more than about 3 mm into anything, and unbroken crust and the ramp took no ruts.
- Dead ends: 160 more drives, trying to get away after each rescue and each stall on firm ground. A few places took several turns, or another rescue, but none held the car for good.
- The built page: ten minutes of random keys, with 70 calls, 29 call-offs and 28 plank moves. The clock added up on every frame, dug equalled piled, and there were no errors.
- Double clicks, double taps and a held Enter, where a button that discards a crossing appears under the pointer or takes the focus. None lost the crossing.
- Finishing with the browser's storage full or blocked, and the driving screen's layout by touch in eight sizes.
