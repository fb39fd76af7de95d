# Reviews

## 2027-01-08, of commit 28f893f

Two small bugs, both in the layout on phones. I found no wrong answer or panic in play, and no game that the page saved was lost.

### What I tried

All of it was in the built page, in Chromium, except where it says native.

- **31 random games,** 660 years in all, reading every sleeper's card each autumn. The notebook always agreed with the cards, and the reports added up. The next spring's totals always met the verdicts, and every promised year and number of flowers came true. Each game was the same after a reload, and ended with the same counts in native code.
- **Input:** mouse, touch and keys, double clicks, a drag let go outside the canvas, a burst in mid-drag, keys behind a dialog, and odd mountain numbers.
- **Saves:** two tabs bursting at once, a frozen tab, a new meadow under another tab's map, blocked storage, and damaged saves.
- **Size:** 16 windows from 533 by 320 to 1366 by 640, and a game of 600 years.

### Bugs

Each game below starts a new meadow. Every throw is light seeds, straight uphill at 100%, from the head that the page offers.

1. **On an upright phone, "Stop reading" hides the sleepers that matter most.**
   - Input: a window of 360 by 640. Play mountain 32 to year 16, press "Read seeds", and tap the sleeper at 981 m, which is at pixel (229, 63).
   - Right answer: the sleeper can be seen, and the tap opens its card. README.md says that reading "widens the view to every sleeper", and that a click then "only chooses another sleeper".
   - What it did: 14 of the 36 sleepers that have a chance lay under the button, and the tap closed the reading. The view can't be moved. The card's arrows still reach those sleepers, but don't bring them into view.
2. **On a small phone that's on its side, a card pushes the burst button partly out of view.**
   - Input: a window of 568 by 320. Put site/src/rules/saves/past_the_summit.json in local storage as `journal`, reload, and press "Read seeds".
   - Right answer: the button stays in view, as the ticket "Tell me which sleepers will make it" asks.
   - What it did: only the bottom 17 of the button's 46 pixels showed, with none of its words. It stayed so after "Stop reading", until the notebook was scrolled back. At 640 by 300, 27 pixels showed. At 667 by 375 it's all in view.

### For the owner to decide

- **Is "may bloom" too cautious?** About nine in ten of the winners' cards in my games said "may" and not "will" (2,959 against 250). Some of those can't lose. On mountain 3 in year 2, the sleeper at 261 m with food 4 "may bloom", but in native code it blooms after every one of the 65,702 possible throws. README.md allows this, though the ticket asks that a card say so if its seed will bloom.
- **Should a save notice all damage?** With `"moves"` misspelled, a 30-year save opened as year 1 with no warning. With `"mountain"` misspelled it opened on mountain 1, and with a digit gone from a tilt it played that other throw. I had to edit the saves by hand to see this.
- **May the labels be covered while seeds are read on an upright phone?** At 360 by 640 and 320 by 568, on mountain 3, the wind's badge covers "summit" in year 16, and "Stop reading" does in year 18. At 320 by 568, on mountain 53 in year 16, the badge also clips the top of "too cold next spring".
- **Is a very long game's map fast enough?** With no GPU, it drew 20 frames a second in year 100, 7 in year 300 and 4 in year 600. Opening the page took 1, 2 and 5 seconds.
