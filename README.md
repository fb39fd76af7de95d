# A Meadow Walks Uphill

This is a game for a web browser. A mountain is warming, and its meadow can move only as seeds. You burst one seed head each autumn, and try to keep the flowers between the heat and the snow for the twenty or so years that it takes to reach the summit.

To start it, run this command, and open the address that it prints.

    stet run --watch

## Playing a year

1. Click a flower to choose its head, or keep the highest one, which the page offers.
2. Choose light seeds, which fly far, or heavy ones, which can take poorer ground.
3. Drag on the slope, or use the sliders, to set the tilt and the burst. The ring shows where the seeds should land.
4. Press "Burst the seed head". The seeds fly, winter passes, and the notebook beside the slope reports on the spring.

For example, the first game is on mountain 1. Set the burst to 100%, and burst the head. It's then year 2, with 5 flowers, 20 seeds asleep and +0.13 °C of warming, and the report says:

> Of your 24 seeds: 4 bloomed, 14 sleep with a chance, 6 sleep with no chance. Of 24 seeds last spring: 4 bloomed, 20 slept. The main bar to sprouting was the cold.

"How to play" has the legend and the keys.

## The rules

### Seeds

| Kind | Seeds in the aimed head | Stored food | Soil | Light | Springs that it lasts |
|-|-|-|-|-|-|
| Light | 24 | 1 to 4 | deep | sun | 5 |
| Heavy | 6 | 6 to 9 | deep or thin | sun or half shade | 3 |

- Every flower that isn't aimed drops two seeds nearby, of the kind that it grew from. There are no other seeds.
- A seed's path begins at its parent. The seed lies where that path ends, to the nearest meter, and its plant grows there.
- A seed rolls for three seconds at most, though no roll on a real mountain is known to come near that. A mountain's stones are more than 8 m apart.
- A seed sprouts if, and only if, its spot is at 8 to 10 °C, has the soil and light that it needs, and is at least 13 m from every plant that's still alive that spring.
- A seed that doesn't sprout sleeps, and dies in its last spring. One that missed dry land dies in its first.

### Flowers

- A seedling blooms, as one plant, if and only if it beats every seedling less than 13 m away. More food wins, and a tie goes to the seed that was released first. A seedling that has lost still crowds its neighbors, so in a row of three, the best fed kills the second, and the second kills the third.
- A flower blooms for three years, unless the heat catches it first. The cold only stops seeds.
- Every plant but the first flower has exactly one parent, which was in flower when its seed fell.
- A flower's color is its parent's, slightly changed.

### Winning and losing

- A mountain's number, from 1 to 9999, settles its land and weather.
- If anything is in flower, one head must be burst, and it can be any of them.
- The meadow arrives in the first year that a flower blooms on the summit, at 1,060 m or higher. That opens the final map, but doesn't end the game, and the summit never gets too warm.
- The game ends when no flower or sleeping seed remains, and only then.
- The difficulty is as the owner wants it. Throwing light seeds straight uphill at 100% every year wins 172 of mountains 1 to 200.

### The forecast

A seed's **chance** is the first spring left in its life when its spot meets its needs, and no flower now growing will still be near enough to keep it asleep. That counts flowers' deaths by age and by heat. It ignores seedlings still to come, which can take the room, so it's worked out afresh each autumn.

A seed with no chance has one **reason,** the first that fits: poor soil, shade, too cold in every spring that it has left, too warm in every one, or no room.

A sleeper whose chance is next spring also has a **verdict:**

- It **will be crowded out** if another sleeper with that chance beats it.
- Otherwise it **will bloom** if nothing is in flower, or if its food is 9, which no new seed can beat.
- Otherwise it **may bloom,** since a seed with more food could land near it this autumn. The page says this even of a sleeper that no throw could reach.

The forecast must never lie, whatever is thrown. A sleeper sprouts next spring just when that's its chance, and never sprouts before its chance, or at all if it has none. "Will bloom" and "will be crowded out" come true, and a sleeper that "may bloom" does, unless a new seed with more food lands near it.

When nothing is in flower, the page gives the year of the next bloom and its number of flowers, or if there will be none, the year in which the last seed dies. That comes true too.

### The slope and the notebook

- A sleeper is drawn with two leaves for a chance next spring, a halo for a later one, and a faint cross for none.
- The notebook counts the sleepers by the year of their chance, and the rest by reason. Beside next spring's count it counts the verdicts. It leaves out zeros.
- The outlook gives the chance or reason of a seed that stopped at the middle of the ring this autumn, or says that it would be lost off dry land.
- The report begins with what became of the aimed head's seeds, unless the year had no throw.
- Neither the counts nor a seed's card push the burst button out of view.
- The wind's badge keeps clear of the buttons and of the first year's labels, and is at the bottom right on a phone that's on its side. The first year's hint keeps clear of the label under it.
- After a graphics reset, every canvas is painted again by itself.

### Reading seeds

- "Read seeds", or the R key, opens a card on the sleeper whose chance is soonest. When nothing is in flower, a click on the slope starts reading too. Escape, a burst or the map ends it.
- A card gives the sleeper's stored food, its chance or reason, and its verdict if it has one.
- While reading, a click, a drag or an arrow key on the slope only chooses another sleeper, though the sliders still change the throw. At other times, clicks and drags aim, even on top of a seed.
- The view widens to every sleeper, and pulls back and slides until no button or badge covers a sleeper, the chosen one's ring or a label. If the summit wasn't in view anyway, its label is left out unless there's room for all of it.

### The map

- The map traces every flower of the chosen year back to the first, and can replay the climb. If that year had no flowers, as when the meadow has died out, it traces those of the last year that had any.
- Until it's zoomed in, the map pulls back and slides so that no button covers a plant of any year, or the label "the first flower".

### Saves and new meadows

- The game is saved in the browser as its moves, with no version. Every old save must go on giving the same meadow, so no change to the code may alter how a game plays out.
- A save that can't be read, or whose mountain, tilts or bursts are out of range, opens as a new game. One with a move that the rules refuse opens at the year of that move. Either way, the page warns that playing on will replace it.
- All of a browser's tabs share one game. A burst in a tab that has missed another's moves is dropped, and that tab catches up.
- "New meadow" and "Try again" replace the game only when "Plant" is pressed, or Enter after a number has been typed or drawn by "Surprise me". The dialog opens with the old number selected, so typing replaces it.
- A new meadow begins with the map closed and the notebook scrolled to its top, even if another tab planted it.

## Limits

- Stet's pages are experimental, and this one has only been tried in Chromium.
- The page fits a phone from 320 by 568 upright, or from 667 by 375 on its side, with touch or without. In a smaller window, a card may push the burst button out of view.
- On a small phone, the reading view may pull back a long way.
- Outside reading and the map, the buttons may lie over the slope.
- The labels are drawn over the seeds, and can hide some.
- Play past the summit has no limit, and a map of hundreds of years may be slow.
- A crash of the browser may lose the last minute of play.
- A save that was damaged or edited by hand, as by a changed tilt or a misspelled field, can open as a different game with no warning.

## What's proved, and what's only tested

    stet prove --thorough
    stet test --thorough --scripts

The proofs are of the code in site/src/rules, and all of them share three gaps. It isn't proved that the code never stops with an error. The proofs take each spot's soil, shade, height and temperature as given. And they cover what's worked out, not what the page then shows.

These are proved:

- The rules under "Seeds" hold, apart from how far a seed goes and how long real rolls last.
- The rules under "Flowers" hold, apart from color. No two flowers are ever less than 13 m apart, no plant or sleeper is doubled or comes from nowhere, and no plant's record is ever changed or lost.
- The heads that can be burst, the year of arrival and the end of the game are as "Winning and losing" says, and the summit never gets too warm.
- Every chance, reason and verdict is as "The forecast" says, and so is the outlook's chance or reason. All of that section's promises are kept.
- The counts of sleepers and of verdicts are exact, leave none out, and have no zeros. The report of a throw counts all of its seeds.
- The map's family tree has every flower of the year that it traces. Each has an unbroken line to the first, and each plant's count of the flowers that descend from it is exact.
- Once a save has been read, it's replayed on its mountain, a year for each move, up to the first move that the rules refuse.
- Working out a seed's flight, a year, a saved game or the family tree never goes on for ever.

These are only tested:

- The tests check which soil, shade, height and temperature a spot has, and how seeds fly, drift and bounce. Seeds go where they're aimed, and from beside every stone of generated mountains, a seed stops before its time is up, and never inside a stone.
- They check that a save is read, and comes back as the same meadow. site/src/rules/saves has two whole games, with a checksum of their plants and seeds in every year, and one more checksum covers random play on a hundred other mountains. A change that touches none of those games would get past them.
- They check what the report says became of each thrown seed, and the order of the sleepers' counts.
- A careful player wins mountains 1 to 6, and a careless one, who throws light seeds straight uphill at 40%, loses them. A search that was run once, and isn't among the tests, found a way to win each of the 9,999.
- The places of the burst button, the hint and the wind's badge are tried in ten sizes of window. The reading view and the map are tried in those with the real buttons, with touch and without, in every year of fourteen games, and also with generated games, windows and buttons. The map has room for every plant in a window of any shape.
- A repeated or held key, or a double click, doesn't replace a game, and a new meadow begins with the burst button in view.
- The slope, the map and the guide's legend come back after a graphics reset. test/graphics_reset.py restarts Chromium's graphics process to see, and needs Python.
- For all else that the page shows and does, the tests read its words and sample the canvas's pixels, in Chromium. That includes which move it plays and saves, which spot the outlook is for, each sleeper's look and card, that the notebook agrees with the cards, that reading leaves the aim alone, which year it asks the map for, and which flowers and lines it then draws.

## The code

It's all in site/src.

- **rules/** knows nothing of the page. meadow.stet passes a year, by way of autumn.stet and spring.stet. forecast.stet, verdicts.stet and wait.stet look ahead, and promises.stet proves them against the game itself. tally.stet counts the sleepers, and outcomes.stet looks back at a throw. The lemmas are in rules/proofs.
- **paint/** draws what it's given. framing.stet fits the reading view and the map round the buttons, and backdrop.stet keeps the land painted.
- **The state** of the game, the map and the seed that's being read is in game.stet, atlas.stet and reading.stet.
- **The canvas** is in stage.stet, and pointer.stet takes its gestures. For each frame of animation.stet, covers.stet measures the buttons, lens.stet moves the camera, and scene.stet draws.
- **The other files** are the notebook's views, the dialogs, their words and the keys.
- **The tests** get their games from rules/players.tests, and their tabs from playing.tests. A spec function or a test's own measure may look just like the code that it checks. Keep the two apart, or one slip would change both.

The page uses Stet's look, icons, dialog, shortcuts, gestures and zoom buttons. It leaves out the `Zoomable` frame, because the map shares its canvas and camera with the game, where a drag has to aim. It leaves out extra/data_table, because a flower's line is a list whose order is its meaning, and the sleepers' counts are a dozen short phrases at most. It leaves out tooltips and floating panels for a seed's card, which would hide the seeds beside it on a phone, and list_keys, because the arrows move over the slope in two directions.
