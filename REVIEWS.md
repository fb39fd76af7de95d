# Reviews

## 2027-01-08, of commit 28f893f

Two small bugs, both in the layout on phones. I found no wrong answer or panic in play, and no game that the page saved was lost.

### What I tried

All of it was in the built page, in Chromium, except where it says native.

- **31 random games,** 660 years in all, reading every sleeper's card each autumn. The notebook always agreed with the cards, and the reports added up. The next spring's totals always met the verdicts, and every promised year and number of flowers came true. Each game was the same after a reload, and ended with the same counts in native code.
- **Input:** mouse, touch and keys, double clicks, a drag let go outside the canvas, a burst in mid-drag, keys behind a dialog, and odd mountain numbers.
- **Saves:** two tabs bursting at once, a frozen tab, a new meadow under another tab's map, blocked storage, and damaged saves.
- **Size:** 16 windows from 533 by 320 to 1366 by 640, and a game of 600 years.

### Bugs

Each game below starts a new meadow. Every throw is light seeds, straight uphill at 100%, from the head that the page offers.

1. **On an upright phone, "Stop reading" hides the sleepers that matter most.**
   - Input: a window of 360 by 640. Play mountain 32 to year 16, press "Read seeds", and tap the sleeper at 981 m, which is at pixel (229, 63).
   - Right answer: the sleeper can be seen, and the tap opens its card. README.md says that reading "widens the view to every sleeper", and that a click then "only chooses another sleeper".
   - What it did: 14 of the 36 sleepers that have a chance lay under the button, and the tap closed the reading. The view can't be moved. The card's arrows still reach those sleepers, but don't bring them into view.
2. **On a small phone that's on its side, a card pushes the burst button partly out of view.**
   - Input: a window of 568 by 320. Put site/src/rules/saves/past_the_summit.json in local storage as `journal`, reload, and press "Read seeds".
   - Right answer: the button stays in view, as the ticket "Tell me which sleepers will make it" asks.
   - What it did: only the bottom 17 of the button's 46 pixels showed, with none of its words. It stayed so after "Stop reading", until the notebook was scrolled back. At 640 by 300, 27 pixels showed. At 667 by 375 it's all in view.

### For the owner to decide

- **Is "may bloom" too cautious?** About nine in ten of the winners' cards in my games said "may" and not "will" (2,959 against 250). Some of those can't lose. On mountain 3 in year 2, the sleeper at 261 m with food 4 "may bloom", but in native code it blooms after every one of the 65,702 possible throws. README.md allows this, though the ticket asks that a card say so if its seed will bloom.
- **Should a save notice all damage?** With `"moves"` misspelled, a 30-year save opened as year 1 with no warning. With `"mountain"` misspelled it opened on mountain 1, and with a digit gone from a tilt it played that other throw. I had to edit the saves by hand to see this.
- **May the labels be covered while seeds are read on an upright phone?** At 360 by 640 and 320 by 568, on mountain 3, the wind's badge covers "summit" in year 16, and "Stop reading" does in year 18. At 320 by 568, on mountain 53 in year 16, the badge also clips the top of "too cold next spring".
- **Is a very long game's map fast enough?** With no GPU, it drew 20 frames a second in year 100, 7 in year 300 and 4 in year 600. Opening the page took 1, 2 and 5 seconds.

## 2027-01-08, a second review, of commit 4a37bc5

Three new bugs, all in what the page shows. I found no wrong answer or panic. The code is as it was for the review above, so its bugs still stand, and I don't repeat them.

### What I tried

All of it was in the built page, in Chromium, except where it says native.

- **The map, in every year of 29 games** (550 maps), by recording what the canvas drew. The flowers and the lines back to the first were just those that native code gave, no two flowers were less than 13 m apart, and the listed line was right.
- **The map's controls:** the buttons, the wheel and a pinch to their limits, resizing while zoomed, and saving a picture.
- **Phones with touch turned on,** which makes the buttons and the words larger than they are with a mouse in a window of the same size.
- **The browser:** a graphics reset, dark mode, and going back to a page that was left before another tab played on.
- **Doing it twice:** "New meadow", "Try again" and "Keep sowing", a held Enter, and B with Ctrl, Alt or Meta. The double taps lost no game.
- **Flight, in native code:** 1.2 million seeds in random games on 1,000 mountains. None stopped in a stone, and the longest roll was about a second.

### Bugs

1. **After a graphics reset, the land is gone until the page is reloaded.**
   - Input: open any game with the canvas on the GPU, and restart the browser's GPU process, as a driver's reset would. I started Chromium with `--enable-gpu --use-gl=angle --use-angle=swiftshader --enable-unsafe-swiftshader --ignore-gpu-blocklist --enable-gpu-rasterization`, and sent the DevTools command `Browser.crashGpuProcess`. The canvas got `contextlost`, and then `contextrestored`.
   - Right answer: the mountain is drawn again, since a player aims by its soil, shade and water.
   - What it did: the flowers and seeds stood on a blank page. After the next burst, the sky, trees and stones came back, but the soil, the shade, the tarn and the scorched ground didn't, on the slope or on the map. Play went on with no warning. A reload mended it, and no move was lost.
2. **On an upright phone, "Close the map" covers the summit of the final map.**
   - Input: 360 by 640, with touch. On mountain 190, throw light seeds straight uphill at 100% each year, from the head that the page offers. The final map opens in year 20. Let it replay, and tap the traced flower, at pixel (195, 36).
   - Right answer: the flowers can be seen, and a tap traces one. SPEC.md says that "the final map traces every surviving flower back to the first", and every won game ends at the summit.
   - What it did: 10 of the 44 flowers lay under the button, including the traced one, and the tap closed the map. The same throws on mountain 1 put its only summit flower under the button's edge. At 320 by 568, on mountain 53, it covered 24 of 29. At 390 by 700 it covered two at most in six games, and at 412 by 732 none.
3. **On a narrow phone, "Map" covers the end of the wind's badge.**
   - Input: 320 by 568, with touch. Play mountain 1 to year 5.
   - Right answer: all of "Wind 1 m/s down and right" can be read. A test in stage.tests asks that the badge be clear of that button at this size.
   - What it did: the button covered 42 pixels of the badge, which left "down and ri". They overlapped in each of the first eight years, by 11 pixels in year 1. The badge's arrow still shows the way.

### For the owner to decide

- **Should one unchanging throw win most mountains?** Light seeds, straight uphill at 100%, from the head that the page offers, reached the summit on 172 of mountains 1 to 200 in native code. That includes 1, 3, 4 and 6, which README.md says that "a careless one loses". The tests' careless player throws at 40%.
- **Should Enter, pressed twice on "New meadow", replace the game?** The second press plants at once. With 0.15 seconds between them, a game in year 15 was gone before the warning could be read, and there's no way to get it back.
- **Should a new meadow begin with the burst button in view?** On a phone, the notebook has to be scrolled down to reach "New meadow" or "How to play", and stays there afterward. At 360 by 640, 390 by 700, 667 by 375 and 844 by 390, year 1 then has no burst button in sight until it's scrolled back.
- **May the sliders change the throw while a seed is being read?** They do, though README.md says that a click then "never changes the throw". It may mean only a click on the slope.
