# Which Crab Started It

Dozens of yeti crabs wave their claws around a seafloor vent. One improvises, and each of the others copies a neighbor, a moment late and a little imperfectly. Find the one that started it.

1. **Accuse a crab.** Watch where each new rhythm begins. Pick a crab to compare its claws with its neighbors'. You can pause, step, slow or scrub the dance, which lasts a minute and then repeats. A tick is a tenth of a second.
2. **Say whom five others copy.** Hiccups get copied too, so a crab's model has all of its hiccups but one, a little earlier.
3. **See the reveal.** It draws the tree of imitation, on the seafloor or as a family tree, and lines up the claws from the leader to any crab. Take out the delays, and the whole colony dances as one.

There are three dives. Glow has 24 crabs, whose fur takes each rhythm's color. Gloom has 36 in the dark, with three lamps, and Abyss has 48 quick ones, with one lamp. Press `?` for the keys. The browser keeps your best score in each dive, but not a round in progress. At the end you can copy a link that gives a friend the same colony.

It's written in Stet, whose pages are experimental, and has only been tried in Chromium. It needs Node 22.15 or later, and the page tests need Chromium.

    stet run --watch                  # serves it at http://127.0.0.1:8080
    stet prove --thorough             # proves the claims
    stet test --thorough --scripts    # runs the tests
    stet release                      # writes the site to site/dist

## The rules

These are **proved**, of the code in site/src/rules, for every call that returns:

- A colony has exactly one leader, and every other crab copies one neighbor. Which spots count as neighbors is only tested.
- No chain is circular: from any crab, the links lead to the leader without meeting a crab twice.
- Every delay is a positive whole number of ticks.
- At every tick, a follower has the rhythm that its model had one delay before. Each claw is within 5 parts in 100 of where the model's was, except at the follower's own hiccup, which is one tick in 100.
- An accusation's credit goes by its number of copying links from the leader. The leader earns 50, a wrong guess earns less but always something, and a nearer guess never earns less than a further one. The amounts are only tested: 30, 20, 10 and 5 for one to four links, and 2 beyond that.
- The total is that credit plus 10 for each right link, and is 100 just when every guess is right.
- An accusation is final, an answer has to be a neighbor, and no answer changes after the reveal.

A colony grows at random, and that each newcomer has a free spot beside its model is checked on every call.

These are **only tested**:

- A colony fills its map, and its leader can be anywhere.
- The puzzle is fair. A solver that sees only the dances and the spots finds every link and delay, by the clue that the page gives. The questions are never about the leader or the accused.
- All that the page does and shows. The page tests play a known colony, and read back its scores and lists, and the pixels of its crabs, traces and arrows. The digits that are painted on the canvases aren't read back, though the delays that they come from are.

## The code

In site/src, rules/ has the colony, the dance and the score, with no vars or views. state/ has the vars, paint/ draws on the canvases, and views/ has the markup.

The page uses Stet's look, icons, dialog, tabs, toasts, tooltips, shortcuts and data table. It leaves out three parts that might have fitted:

- extra/tree_view draws a folding outline, and the reveal needs the whole tree at once, made of dancing crabs.
- extra/zoomable would hide part of the colony, where the game is to watch a ripple cross all of it.
- extra/panes would have little to resize, since the picture has a fixed shape.
