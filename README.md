# A Meadow Walks Uphill

A game on a canvas. The mountain is warming, and a meadow can move only as seeds. Burst one seed head each autumn, and keep the flowers between the heat and the snow for the twenty or so years that it takes to reach the summit.

    stet run --watch

Then open the address that it prints. Stet's pages are experimental, and this one has only been tried in Chromium.

Click a flower to choose it, drag to set its tilt and burst, choose 24 light seeds or 6 heavy ones, and burst it. The map traces every living flower back to the first, and can replay the climb. "How to play" has the legend and the keys. The game is saved in the browser, and a mountain's number settles its land and weather.

## Where the brief left room

- The first flower is the one plant that has no parent.
- Reaching the summit opens the final map, but doesn't end the game. Only the death of the last seed does, and then the map traces the last flowers that bloomed. The seeds in a ripe head count as living.
- Each flower that isn't aimed drops two seeds nearby, of the kind that it grew from.
- A flower blooms for three years, unless the heat catches it first. The cold only stops seeds.
- Seedlings that are less than 13 m apart are crowded. One blooms only if it beats every seedling that near, and a tie goes to the seed that was released first. A seed that near to a grown plant sleeps.
- A flower's color is its parent's, slightly changed.

## The rules that it keeps

These are proved of the code in site/src/rules, for calls that return:

- Every plant but the first has exactly one parent, which came before it and was in flower when its seed fell. Following the parents always ends at the first flower, and no plant is ever changed or forgotten.
- A seed's path begins at its parent, and the seed lies where that path ends, to the nearest meter. Each new plant is a seed that flew or slept, and has no position but that seed's.
- A seed sprouts only at 8 to 10 °C, and in deep soil and sun, though a heavy one can also take thin soil and half shade. If it has all that, and is clear of the plants that spring is told are standing, it does sprout.
- Two crowded seedlings never both bloom. One that blooms has no less food than any seedling that crowds it, and one is only lost to a neighbor that has at least as much.
- A year can pass just when a flower or a sleeping seed remains, and the aim names a ripe head if there is one.
- The summit never gets too warm.

These are only tested:

- Which soil and shade a spot has, and how seeds fly, drift and bounce, and never rest inside a stone.
- How many seeds each head lets go, and that a seed dies after five springs, or three for a heavy one, or at once if it misses dry land.
- That over a whole game, no flower is crowded by one of another year, or outlives the heat.
- That a saved game comes back the same. It's saved as its moves, so a change to the rules would change it.
- That a careful player wins mountains 1 to 6, and a careless one loses them. It isn't known that every mountain can be won.
- What the page shows and does, including which lines the map draws. The tests read its words, and sample the canvas's pixels, in Chromium.

## The code

In site/src, rules/ knows nothing of the page, and paint/ draws what it's given. game.stet and atlas.stet hold the state of the game and the map, scene.stet puts a frame together, and the rest are the views, their words and the keys.

It uses Stet's look, icons, dialog, shortcuts, gestures and zoom buttons. It leaves out the `Zoomable` frame, because the map shares its canvas and camera with the game, where a drag has to aim. It leaves out extra/data_table, because a flower's line is a list whose order is its meaning.
