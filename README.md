# A Meadow Walks Uphill

A game on a canvas. The mountain is warming, and a meadow can move only as seeds. Burst one seed head each autumn, and keep the flowers between the heat and the snow for the twenty or so years that it takes to reach the summit.

    stet run --watch

Then open the address that it prints. Stet's pages are experimental, and this one has only been tried in Chromium.

Click a flower to choose it, drag to set its tilt and burst, choose 24 light seeds or 6 heavy ones, and burst it. "Read seeds" tells what lies ahead of any sleeping seed. The map traces every living flower back to the first, and can replay the climb. "How to play" has the legend and the keys. The game is saved in the browser, and a mountain's number settles its land and weather.

## What the owner has settled

- A seedling that has lost still crowds its neighbors. In a row of three, the best fed kills the second, and the second kills the third.
- Every old save must go on giving the same meadow. So saves stay as moves, with no version, and no change may alter how a game plays out.
- A crash of the browser may lose the last minute of play.
- Play past the summit has no limit, and a map of hundreds of years may be slow.
- A save that was edited by hand needn't be noticed.
- "May bloom" is right, even for a sleeper that no throw could beat.
- The sliders may change the throw while a seed is being read. Only clicks and drags on the slope, and its arrow keys, don't.
- The game keeps its difficulty. The tests' "careless" player throws light seeds straight uphill at 40%. The same throw at 100% wins 172 of mountains 1 to 200.
- A phone is any window from 320 by 568 upright, or from 667 by 375 on its side, with touch or without. In a smaller window, a card may push the burst button out of view.
- On a small phone, the reading view may pull back a long way.
- Outside reading and the map, the buttons may lie over the slope.

## Reading the sleeping seeds

A seed's **chance** is the first spring left in its life when its spot meets its needs, and no flower now growing will still be standing near enough to keep it asleep. That counts flowers' deaths by age and by heat, ignores seedlings still to come, and is worked out afresh each autumn. A seed with no chance has one reason, the first that fits: poor soil, shade, too cold in every spring that it has left, too warm in every one, or no room.

A sleeper whose chance is next spring also has a **verdict:**

- It **will be crowded out** if another sleeper with that chance beats it. No throw can save it, since a seedling that has lost still crowds.
- Otherwise it **will bloom** if nothing is in flower, or if its food is 9, which no new seed can beat.
- Otherwise it **may bloom.** This autumn's seeds have yet to fall, and one with more food could land near it. The page doesn't work out where they could land, so it says this even of a sleeper that's far from every flower.

The page shows these in several places:

- **The slope** gives a sleeper two leaves for a chance next spring, a halo for a later one, and a faint cross for none.
- **"Read seeds",** or the R key, widens the view to every sleeper and opens a card on the one whose chance is soonest. Until it's closed, a click, a drag or an arrow key on the slope only chooses another sleeper, and never changes the throw or the chosen head. The sliders still do change the throw. Outside it, clicks and drags aim, even on top of a seed. Escape, a burst or the map closes it. When nothing is in flower, a click on the slope opens it.
- **The reading view** pulls back and slides until no button or badge covers a sleeper, the ring or a label. If the summit wasn't in view anyway, its label is left out unless there's room for all of it.
- **A card** gives the sleeper's stored food, its chance or reason, and its verdict if it has one. Food is 1 to 4 for a light seed, and 6 to 9 for a heavy one.
- **The notebook** counts the sleepers by the year of their chance, and the rest by reason. Beside next spring's count it counts the cards' verdicts. It leaves out zeros. The counts never push the burst button out of view.
- **The outlook** gives the chance or reason of a seed that stopped at the middle of the ring this autumn, or says that it would be lost off dry land.
- **The report** begins with what became of the aimed head's 24 or 6 seeds, unless the year had no throw.
- **When nothing is in flower,** the page gives the year of the next bloom and how many flowers will bloom in it, or if there will be none, the year in which the last seed dies.

The forecast must never lie. Whatever is thrown, a sleeper sprouts next spring just when that's its chance, and never before its chance, or at all if it has none. Whatever is thrown, "will bloom" and "will be crowded out" come true. So must the year and the number of flowers that are given when nothing is in flower.

## Where the brief left room

- The first flower is the one plant that has no parent.
- Reaching the summit opens the final map, but doesn't end the game. Only the death of the last seed does, and then the map traces the last flowers that bloomed. The seeds in a ripe head count as living.
- Until it's zoomed in, the map pulls back and slides so that no button covers a plant of any year, or "the first flower".
- Each flower that isn't aimed drops two seeds nearby, of the kind that it grew from.
- A flower blooms for three years, unless the heat catches it first. The cold only stops seeds.
- Seedlings that are less than 13 m apart are crowded. One blooms only if it beats every seedling that near, and a tie goes to the seed that was released first. A seed that near to a grown plant sleeps.
- A seed rolls for three seconds at most, and then lies where it is. No roll on a real mountain is known to come near that.
- A flower's color is its parent's, slightly changed.
- "New meadow" and "Try again" replace the game only when "Plant" is pressed, or Enter after a number has been typed or drawn by "Surprise me". The dialog opens with the old number selected, so typing replaces it.
- A new meadow begins with the map closed and the notebook scrolled to its top, even if another tab planted it.
- After a graphics reset, every canvas is painted again by itself.
- All of a browser's tabs share one game. A burst in a tab that has missed another's moves is dropped, and that tab catches up.

## The rules that it keeps

These are proved of the code in site/src/rules. All of them share three gaps. It isn't proved that the code never stops with an error. The proofs take each spot's soil, shade, height and temperature as given. And they cover what's worked out, not what the page then shows.

**Seeds**

- The aimed head lets go of 24 light seeds or 6 heavy ones. Every other flower drops two of its own kind, and there are no other seeds.
- A light seed's food is 1 to 4, and a heavy one's is 6 to 9.
- A seed's path begins at its parent. The seed lies where that path ends, to the nearest meter, and its plant grows there.
- Every seed stops, since a roll is cut off after three seconds. A mountain's stones are more than 8 m apart.
- A seed sprouts if, and only if, its spot is at 8 to 10 °C, has deep soil and sun, and is at least 13 m from every plant that's still alive that spring. A heavy seed can also take thin soil and half shade.
- A seed that doesn't sprout sleeps, and dies in its fifth spring, or its third if it's heavy. One that missed dry land dies in its first.

**Flowers**

- A seedling blooms if, and only if, it beats every seedling less than 13 m away. More food wins, and a tie goes to the seed that was released first.
- Each winner becomes one plant, and no plant or sleeper is doubled or comes from nowhere.
- No two flowers are ever less than 13 m apart. Each blooms for three years, unless the heat catches it first.
- Every plant but the first has exactly one parent, which was in flower when its seed fell. Following the parents always leads to the first flower. No plant's record is ever changed or lost.

**The forecast**

- Each sleeper's chance, reason and verdict follow "Reading the sleeping seeds", above. So does the outlook's chance or reason.
- Whatever is thrown, a sleeper sprouts next spring if, and only if, that's its chance. It never sprouts before its chance, or at all if it has none. A later chance is no promise, since a new flower can take the room.
- Whatever is thrown, "will bloom" and "will be crowded out" come true. A sleeper that "may bloom" does, unless a new seed with more food lands near it.
- When nothing is in flower, the year of the next bloom and its number of flowers come true. If no bloom is foretold, none comes, and the game ends in the year that's given.
- The counts of sleepers and of verdicts are exact, leave none out, and have no zeros. The report of a throw counts all 24 or 6 of its seeds.

**The game**

- Play goes on for as long as a flower or a sleeper remains, and no longer. If anything is in flower, one head must be burst, and it can be any of them.
- The meadow arrives in the first year that a flower blooms on the summit, at 1,060 m or higher. The summit never gets too warm.
- The map's family tree has every flower of the chosen year, or of the last year before it that had any. Each has an unbroken line to the first, and each plant's count of the flowers that descend from it is exact.
- Once a save has been read, it's replayed on its mountain, a year for each move, up to the first move that the rules refuse. Reading it, and getting the same meadow back, are only tested.
- Working out a year, a saved game or the family tree never goes on for ever.

These are only tested:

- Which soil, shade, height and temperature a spot has.
- How seeds fly, drift and bounce, and that they go where they're aimed. That a seed stops before its time is up, and never inside a stone, is tried from beside every stone of generated mountains.
- That a saved game comes back as the same meadow. It's saved as its moves, so a change to the rules would change it. To catch that, site/src/rules/saves has two whole games, with a checksum of their plants and seeds in every year, and one more checksum covers random play on a hundred other mountains. A change that touches none of those games would get past them.
- What the report says became of each thrown seed, and the order of the sleepers' counts.
- That a careful player wins mountains 1 to 6, and a careless one, who throws at 40%, loses them. A search that was run once, and isn't among the tests, found a way to win each of the 9,999.
- That the map has room for every plant, in a window of any shape.
- That no button or badge covers a sleeper, the ring or a label while reading, or a plant or the label of the whole map. That's tried with the real buttons in ten sizes of window, with touch and without, in every year of fourteen games, and with generated games, windows and buttons. The labels themselves are drawn over the seeds, and can hide some.
- That the burst button is in view, with or without a card, the hint is clear of the label under it, and the wind's badge is clear of the buttons and of the first year's labels, in those ten windows. On a phone that's on its side, the badge is at the bottom right.
- That a repeated or held key, or a double click, doesn't replace a game, and that a new meadow begins with the burst button in view.
- That the slope, the map and the guide's legend come back after a graphics reset. test/graphics_reset.py restarts Chromium's graphics process to see, and needs Python.
- What the page shows and does, including which move it plays and saves, which spot the outlook is for, each sleeper's look and card, that the notebook agrees with the cards, that reading leaves the aim alone, which year it asks the map for, and which flowers and lines it then draws. The tests read its words, and sample the canvas's pixels, in Chromium.

As a save is read, its mountain number, tilts and bursts are checked to be in range. A save that can't be read opens as a new game, and one with a refused move opens at the year of that move. Either way, the page warns that playing on will replace it. Other damage, such as a changed tilt or a misspelled field, can open as a different game with no warning.

## The code

In site/src, rules/ knows nothing of the page, and paint/ draws what it's given. rules/forecast.stet works out the seeds' chances and verdicts, and rules/promises.stet proves them against the game itself. paint/framing.stet fits the reading view and the map round the buttons, which stage.stet measures. game.stet, atlas.stet and reading.stet hold the state of the game, the map and the seed that's being read, scene.stet puts a frame together, and the rest are the views, their words and the keys.

It uses Stet's look, icons, dialog, shortcuts, gestures and zoom buttons. It leaves out the `Zoomable` frame, because the map shares its canvas and camera with the game, where a drag has to aim. It leaves out extra/data_table, because a flower's line is a list whose order is its meaning, and the sleepers' counts are a dozen short phrases at most. It leaves out tooltips and floating panels for a seed's card, which would hide the seeds beside it on a phone, and list_keys, because the arrows move over the slope in two directions.
