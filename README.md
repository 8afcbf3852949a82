# Which Crab Started It

This is a game for the browser. Dozens of yeti crabs wave their claws around a seafloor vent. One of them, the leader, improvises, and each of the others copies a neighbor, a moment late and a little imperfectly. You watch each new rhythm ripple through the colony, point to the crab that started it, and then guess who copies whom.

## Play a round

You need Stet, and Node 22.15 or later. This command serves the game:

    stet run --watch

Then open <http://127.0.0.1:8080/?dive=glow&colony=7>, which always gives the same 24 crabs.

1. **Accuse a crab.** Each rhythm has a color, so watch where each new color begins. Pick a crab to see its name, and traces that compare its claws with its neighbors'. Here the leader is Lint, who is at the left end of the fourth row. Pick Lint, and press "Accuse Lint".
2. **Say whom five others copy.** The crab that one copies is its *model*. Hiccups get copied too, and show as rings in the traces, so a crab's model has all of its rings but one, a little earlier. The page asks about Fern, Otto, Zed, Clem and Ned. Answer Lint, Fern, Rita, Kiwa and Echo, and press "Next crab" between them.
3. **Press "Reveal".** You score 100 of 100, which is 50 for the leader and 10 for each link. The page draws the tree of imitation, on the seafloor or as a family tree, and lines up the claws from the leader to any crab. Take out the delays, and the whole colony dances as one.

A colony is scored only once, so press "Play again" for another, or try a deeper dive or the daily expedition. Press `?` for the keys.

## What is proved, and what is only tested

Each rule below that is marked **Proved** holds for every input to the code that works it out, unless that code panics. In short, it's proved that:

- A colony has one leader and no circular chains, and its dances follow the very links that you're scored by.
- A round takes only legal moves, and gives the right total.
- An expedition's air, film and score add up, and every gap is exact.
- A round or an expedition can be written as text and reopened as it was, and moves that break a rule are refused.

Every other rule is **only tested**. That includes all that the page does and shows, and these three things, which lie between the proved code and the player:

- The page hands that code the right move, and draws and saves its answers faithfully.
- A tab applies each move and breath to the expedition that it has open, and shows that expedition's own film and score.
- A dive and a number still give the same puzzle in a later version of the page.

Two things are **checked on every call**, by a panic that the tests have never met:

- A colony grows at random until it has filled its map, and doesn't get stuck first. It could only do so on a map that's in two pieces, and then every number would fail the tests.
- A crab that the page accuses, puts a lamp by or gives a gap for, or a question that it answers, is one that the round has.

These commands run the proofs and the tests, and build the site in site/dist. The page tests need Chromium, and the scripts in test/ need Python 3 too.

    stet prove --thorough
    stet test --thorough --scripts
    stet release

## The rules

### The colony and its dance

There are three dives. Glow has 24 crabs, whose fur takes each rhythm's color. Gloom has 36 in the dark, with three lamps, and Abyss has 48 quick ones, with one lamp. A dive and a number name a colony, and always give the same puzzle. The dance lasts a minute and then repeats, and you can pause, step, slow or scrub it. A tick is a tenth of a second.

- **Proved:** There is exactly one leader, and every other crab copies one neighbor, which is a crab on one of the six spots around it. From any crab, the links lead to the leader without meeting a crab twice.
- **Proved:** Every delay is a positive whole number of ticks, within its dive's range. A crab's lag behind the leader is the sum of the delays along its chain, and is shorter than the dance.
- **Proved:** At every tick, a follower has the rhythm that its model had one delay before. Each claw is within 5 parts in 100 of where the model's was, except at the follower's own hiccup, which is one tick in 100.
- **Proved:** With the delays taken out, every crab has the leader's rhythm at every tick. It has all the hiccups of each crab on its chain from the leader, and lacks at least one of every other crab's.
- **Proved:** Every crab has a name.
- No two crabs share a name. The leader can be anywhere, and its rhythm changes twelve times a minute. No copy is perfect, and a follower's hiccup moves its claws.
- The puzzle is fair: the clue that the page gives finds every link and delay, and playing by it scores 100.
- Gloom and Abyss from 20270110 up are called *mended*. **Proved:** From that number up, a colony is given a source of random numbers that no other colony has. It's only tested that it draws from that source alone, and so tells you nothing about another's leader, links or delays.

### A round

- **Proved:** A lamp is spent just when the dive has one left and it would light a crab that's dark. It lights its crab and that crab's neighbors, and no others. The dark ends at the accusation.
- A lamp hangs over the crab that it was put by. A crab in the dark is dim, but its claws, and the bubble that each hiccup lets out, can still be followed.
- **Proved:** An accusation brings five unanswered questions, about five different crabs. None is the leader or the accused. It's only tested that those nearest the leader come first.
- **Proved:** Between the accusation and the reveal, any neighbor is accepted as an answer, and no other crab is. The other four answers stay as they were.
- **Proved:** An accusation is final, no move changes the puzzle, and nothing changes after the reveal.
- **Proved:** An accusation's credit goes by its number of copying links from the leader. It's 50 for the leader, 30, 20, 10 and 5 for one to four links, and 2 beyond that.
- **Proved:** A round has a total just when it's been revealed. That's the credit plus 10 for each right link, and is 100 just when every guess is right.
- At the reveal, you can copy a link that gives a friend the same colony.

### Gaps

Before the reveal, a neighbor's row in the traces gives its *gap*, which counts the ticks between that neighbor and the top row's crab taking up the same new rhythm. It reads "7 ahead" if the neighbor is sooner, "11 behind" if it's later, and "in step" if they change together.

- **Proved:** A gap is exact. The two crabs take up every rhythm just that many ticks apart, which is the difference between their lags. If one crab is 7 ahead of another, that other is 7 behind it.
- **Proved:** Two different crabs have a gap just when both are lit, and the film shows both making the same change of rhythm. So in an expedition, every gap can be counted between two ticks that are on film. A change at tick 0 doesn't count there, as the tick before it isn't on film.
- The top row has no gap. In an ordinary round, every lit neighbor of a lit crab has one. In an expedition, a breath can add a gap, and never changes one.
- A gap doesn't depend on the tick that's showing, and it looks and reads the same whether or not one of the two crabs copies the other.
- From 390 pixels wide, a gap fits on one line, and covers no ribbon or ring. A screen reader hears it with the name.

### Expeditions

An expedition is a daily challenge in which looking costs something. `?expedition=N` plays three colonies on one tank of air, each with its usual lamps, questions, reveal and total. N is any colony number. The header's "Expedition" opens today's, whose number is your local date, as in 20270108. That button shows as on whenever any expedition is open, including at its summary and on the page that says it can't begin.

- **Proved:** Its colonies are Glow N, Gloom N and Abyss N, and nothing happens in one until the one before it is revealed. A revealed colony never changes.
- **Proved:** Breaths spent and breaths left always make 30. A breath is spent just when it's for the first unrevealed colony and there's air, and no other move changes the air.
- **Proved:** Until its reveal, a colony's film is ticks 0 to 10, and ten more for each of its breaths. Then it's the whole dance.
- **Proved:** The film's claws, hiccups and changes of rhythm depend only on the ticks that are on it, and a step or a scrub ends up on one of those.
- Nothing in the picture or the traces comes from a tick that isn't on film, including those before 0.
- A colony begins paused at tick 0. "Film a second more", or F, spends a breath and plays the ten new ticks. Holding F down spends just one. You can finish with no air left.
- The film is free to replay, step, slow and scrub. Steps stop at both ends. Play stops at the end, and starts from 0 if it's pressed there.
- Ten breaths in a colony are enough to work out its leader and your five links. **Proved:** In ticks 0 to 99, the leader has just one hiccup, and every other crab has more. It's only tested that a hiccup shows, and that ten breaths show the links too.
- At each reveal, "Go on" leads to the next colony, and after Abyss to the summary. The link button at a reveal copies the expedition's link, since a move by the colony's own would bar a friend from the expedition.
- **Proved:** It has a score just when all three colonies are revealed. That's their totals plus 2 for each breath left.
- "Copy my result" copies the score with the expedition's link, and names no crab. "Another expedition" deals a number with nothing kept, from 100000000 up, so it's mended and isn't a date.

### What the browser keeps

A *move* is a lamp, an accusation, an answer, a reveal or a breath. Here a *game* is an ordinary round or a whole expedition, and it's *under way* from its first move until its last reveal.

- Each move is saved as you make it, under its round's dive and number, or its expedition's number. The tick and the picked crab aren't saved. The page never drops a game.
- **Proved:** Any game can be written as text and reopened as that same game, with the same lamps left, air, total and score.
- **Proved:** Kept moves are accepted just when they keep a round's rules. An expedition's three rounds must also come in order, and spend no more than 30 breaths.
- If any of a game is damaged or breaks a rule, all of it opens unplayed. Other games and the best scores stay.
- What an earlier version of the page kept of a mended colony, or of an expedition that has one, counts as damaged, since that was another puzzle. Neither version can read the other's moves there.
- Tabs on one game share it, and follow each other's moves, though a tab at an expedition's reveal stays there while another goes on. Tabs on different games don't disturb each other. No reload, link or second tab gives a kept breath back, even if that tab slept or couldn't save.
- If a move can't be saved, you can still play the game out, and the browser asks before you leave it unfinished. Unsaved moves are saved with the next one that can be. Until the game's last reveal, they give way to any that another tab saves, even if they include an earlier reveal.

A colony is scored once, so it belongs to its ordinary round or to its expedition, and never to both:

- A colony that's kept, in a round or in an expedition, is never dealt.
- If one of an expedition's colonies has an ordinary round kept, the expedition can't begin, and the page names the first such colony. A damaged round doesn't count.
- Once an expedition has begun, its colonies' ordinary links, and tabs already on them, go to the expedition, at that colony's reveal if it has one.

### What an address opens

- An expedition in the address outranks a dive or a colony, and a bad number is ignored.
- The address names an expedition as soon as it's open, and a colony from your first lamp or accusation.
- A revealed round opens at its reveal. One in its questions opens at the first that's unanswered, or else at the fifth. An expedition opens at its first unrevealed colony, or else at its summary.
- An address that names no colony or expedition returns to the game of your latest saved move, if that's under way. If the address names a dive, it returns only to an ordinary round in that dive. Otherwise it deals a fresh colony.
- The page asks before its buttons leave a game that's under way. After "Leave", that game is no longer the latest, until it has another move. Its link still opens it.

### The best scores

The browser keeps your best total in each dive, and your best expedition.

- **Proved:** A game earns just its revealed colonies' totals, each for its own dive, and a finished expedition's score. Merging two lists of bests loses none, lowers none and makes none up.
- What a game has earned counts at each reveal, and again whenever the game is opened. So a best that had no room in storage shows again when you reopen its game, and is saved then if there's room.

### The picture

- **Proved:** Each arrow that's listed for the tree is a real link, with that link's delay. Once the tree has grown, no link is left out.
- The delays are painted in front of all else in the picture, and clear of each other. The tree's arrows and delays leave some of each wrong guess in sight.
- During the questions, neither the accused's flag nor a name covers the head of a guess's arrow. One that would is moved to another place by its crab.
- In the reveal, no name or flag covers a crab's shell, a delay, or the head of a wrong guess or of an arrow on the picked chain. That holds once the crabs have settled, in both views and from 390 pixels wide. The leader and the accused always have their flags, which shrink in a crowd.
- In the reveal, a name with no clear place by its crab is left off. It still shows while the pointer or the focus is on that crab, and may then cover anything but a delay. The Claws tab names the whole chain.
- **Proved:** A name keeps off the circles that it's told to. It's only tested that those are where the shells, heads and delays are, and that a flag always finds a clear place, as every name does during the questions.
- If the browser's graphics are reset, the picture and the traces are drawn again as they were once it has restored them, with no reload, even while paused.
- In a high-contrast theme, light or dark, the picture and the traces keep their dark backgrounds, so every name, gap, ribbon, ring, guide and delay shows. The chosen row has an amber frame, and its name is on amber.

## Limits

- **An expedition with a number below 20270110 has a flaw.** Its three leaders are the same share of the way through their colonies, row by row, so Glow's reveal gives away the other two. Mending those would break their links and kept moves.
- **Nothing can stop you studying a colony by its ordinary link beforehand.** Looking leaves nothing in the browser, so an expedition's score is on your honor.
- In a high-contrast theme, the air gauge shows its count of breaths, but not its bars.
- The browser's storage is the only limit on what's kept. A round takes about 100 characters, and the usual 5 MB holds over 20,000.
- The browser has no lock on its storage, and writes it to disk a little late. So of two tabs' moves within a few milliseconds one may be lost, and a crash of the whole browser can lose the last minute's.
- A phone's browser may not ask before you leave unsaved moves.
- A gap has no room for three digits, but the longest in each dive's first 200,000 colonies is 47.
- Stet's pages are experimental, and this one has only been tried in Chromium.

## How far the tests go

- A solver that sees only the dances and the spots checks fairness, in each dive's first 200 puzzles and for generated numbers. One that sees only ticks 0 to 110 checks that ten breaths are enough, for each day of January 2027 and for generated numbers. That was also run once on 100,000 expeditions.
- To check that colonies are unrelated, the tests count to the leaders of 3,000 numbers, and look for a correlation between any of eight traits, across the dives of one number and of the next.
- The tests pin five numbers' puzzles, on both sides of 20270110, and open what an earlier version kept.
- Gaps are counted from the dances alone, in generated colonies and after each breath of generated expeditions. Their fit is measured at three window sizes, in one font.
- The page tests play known colonies. They read back the scores and lists, the pixels of the crabs, lamps, traces and arrows, and the painted delays by the shapes of their digits. The places of names, flags and delays are also tried in generated colonies, including very bushy ones.
- Two tabs take turns at drawn rounds, with a break after every move, beside a round that has none. They do the same with two expeditions, beside a plain tally of the air. After every event in every page test, the bests are checked to be at least what the open game has earned.
- Four scripts in test/ drive Chromium through chromium.py, for what a page test can't do. in_sight.py looks at screenshots of one colony on a phone, and full_storage.py really fills the storage. graphics_reset.py restarts a software GPU at each step of a game, and compares the pixels. high_contrast.py measures contrasts in Chromium's emulation of a light theme and a dark one.

## The code

The code is in four folders of site/src:

- rules/ has the colony, the dance, its film, the gaps, the score, the bests, and the moves of a round and of an expedition. It has no vars or views.
- state/ has the vars, the address and the storage. Every move goes through session.stet, which keeps a tab in step with the storage and with other tabs.
- paint/ draws on the canvases and places the names. It takes a dance only as a clip of its film, which keeps unfilmed ticks off the canvases.
- views/ has the markup.

A kept game holds only its moves. So a puzzle that has to change needs a new key for them, as the mended ones have in state/kept.stet.

The page uses Stet's look, icons, dialog, tabs, toasts, tooltips, shortcuts and data table. It leaves out three parts that might have fitted:

- extra/tree_view draws a folding outline, and the reveal needs the whole tree at once, made of dancing crabs.
- extra/zoomable would hide part of the colony, where the game is to watch a ripple cross all of it.
- extra/panes would have little to resize, since the picture has a fixed shape.
