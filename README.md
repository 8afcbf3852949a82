# Which Crab Started It

Dozens of yeti crabs wave their claws around a seafloor vent. One improvises, and each of the others copies a neighbor, a moment late and a little imperfectly. Find the one that started it.

1. **Accuse a crab.** Watch where each new rhythm begins. Pick a crab to compare its claws with its neighbors', and to see how many ticks ahead or behind each one is. You can pause, step, slow or scrub the dance, which lasts a minute and then repeats. A tick is a tenth of a second.
2. **Say whom five others copy.** Hiccups get copied too, so a crab's model has all of its hiccups but one, a little earlier.
3. **See the reveal.** It draws the tree of imitation, on the seafloor or as a family tree, and lines up the claws from the leader to any crab. Take out the delays, and the whole colony dances as one.

There are three dives. Glow has 24 crabs, whose fur takes each rhythm's color. Gloom has 36 in the dark, with three lamps, and Abyss has 48 quick ones, with one lamp. A crab in the dark is dim, but its claws and bubbles can still be followed, and each lamp hangs over the crab that it was put by. Press `?` for the keys. The browser keeps your rounds, and your best score in each dive. At the end you can copy a link that gives a friend the same colony. For a daily challenge, there are expeditions.

It's written in Stet, whose pages are experimental, and has only been tried in Chromium. It needs Node 22.15 or later, the page tests need Chromium, and the scripts in test/ need Python 3 too.

    stet run --watch                  # serves it at http://127.0.0.1:8080
    stet prove --thorough             # proves the claims
    stet test --thorough --scripts    # runs the tests
    stet release                      # writes the site to site/dist

## Gaps

Before the reveal, a neighbor's row in the traces gives its gap: the ticks between that neighbor and the top row's crab taking up the same new rhythm. It reads "7 ahead" if the neighbor is sooner, "11 behind" if it's later, and "in step" if they change together.

- A gap is exact, and doesn't depend on the tick that's showing. If one crab is 7 ahead of another, that other is 7 behind it.
- It looks and reads the same whether or not one of the two copies the other.
- The top row has no gap. Nor has a row in the dark, or any row while the top crab is in the dark.
- In an expedition, a row has no gap until the film shows both crabs taking up the same new rhythm, since nothing in the traces may come from a tick that isn't on film. So a breath can add a gap, and never changes one. A change at tick 0 doesn't count, as the tick before it isn't on film.
- From 390 pixels wide, a gap fits on one line, and covers no ribbon or ring. A screen reader hears it with the name.

## Kept rounds

- Each colony's lamps, accusation, answers and reveal are saved as you make them, by its dive and number. The tick and the picked crab aren't.
- A revealed colony opens at its reveal, so it's scored once. A round in its questions opens at the first unanswered one, or else at the fifth.
- Tabs on one colony share one round, and follow each other's moves. Tabs on different colonies don't disturb each other.
- From your first lamp or accusation, the address names the colony.
- An address with no colony opens the round of your latest saved move. It deals a fresh colony if there's no such round, if that's revealed, if you left it by "Leave", or if the address names another dive. A round that you left still opens by its link, and another move makes it the latest again.
- A colony that's kept is never dealt.
- A kept round that's damaged, or breaks a rule, opens unplayed. Other rounds and the best scores stay.
- What an earlier version of the page kept of a colony that's since been mended, or of an expedition that has one, counts as damaged. The two versions can't read each other's moves there, so a move is never scored against another puzzle.
- The page never drops a round, so the only limit is the browser's storage. A round takes about 100 characters, and the usual 5 MB holds over 20,000.
- If a move can't be saved, you can still play the round out, and the browser asks before you leave it unfinished, though a phone's may not. Unsaved moves are saved with the next one that can be. Before the reveal, they give way to any that another tab saves.
- A kept reveal counts for the best scores whenever it's opened, and so do all of an expedition's reveals and its score. So a best that had no room shows again when you reopen that round or expedition, and is saved then if there's room.
- The browser has no lock on its storage, and writes it to disk a little late. So of two tabs' moves within a few milliseconds one may be lost, and a crash of the whole browser can lose the last minute's.

## Expeditions

An expedition is a daily challenge in which looking costs something. `?expedition=N` is Glow N, Gloom N and Abyss N, in that order, each with its usual lamps, questions, reveal and total. N is any colony number, and outranks a dive or a colony in the address. A bad N is ignored. The header's "Expedition" opens today's, whose number is your local date, as in 20270108. That button shows as on whenever any expedition is open, including at its summary and on the page that says it can't begin.

**Nothing can stop you studying a colony by its ordinary link beforehand.** Looking leaves nothing in the browser, so an expedition's score is on your honor.

From 20270110 up, one colony tells you nothing about another's leader, links or delays. **An expedition with a smaller number still has a flaw:** its three leaders are the same share of the way through their colonies, row by row, so Glow's reveal gives away the other two. Every Glow and every smaller number is as it always was, to keep its links and kept moves. Gloom and Abyss from 20270110 up are *mended*, and aren't the puzzles that earlier versions of the page gave.

Air and film:

- One tank of 30 breaths serves all three colonies. Breaths spent and breaths left always make 30.
- A colony begins paused at tick 0, with ticks 0 to 10 on film. "Film a second more", or F, spends a breath, adds the next ten ticks and plays them. It works until that colony's reveal, while there's air, and you can finish with none. Holding F down spends just one.
- The film is free to replay, step, slow and scrub. Steps stop at both ends. Play stops at the end, and pressed there starts from 0.
- Until the reveal, nothing in the picture or the traces comes from a tick that isn't on film, including those before 0. The reveal shows the whole dance.
- Ten breaths in a colony are enough to work out its leader and your five links.

The score:

- At each reveal, "Go on" leads to the next colony, and after Abyss to the summary. The link button there copies the expedition's link, since a move by the colony's own would bar a friend from the expedition.
- The score is the three totals, plus 2 for each breath left. "Copy my result" copies it with the expedition's link, and names no crab. "Another expedition" deals a number with nothing kept, from 100000000 up, so it's mended and isn't a date.
- Each total counts for its dive's best at its reveal, and the score counts for your best expedition at the third.

Keeping it:

- A breath is a move. From its first move, an expedition is kept, shared by tabs and guarded against leaving, as a round is, until its third reveal. The address names it as soon as it's open.
- No reload, link or second tab gives a kept breath back. So until the third reveal, moves that couldn't be saved give way to any that another tab saves, even if they include a reveal.
- If any of it is damaged or breaks a rule, all of it opens unplayed.
- It reopens at its first unrevealed colony, or else at its summary. A tab that's at a reveal stays there while another goes on.
- An address that names no expedition, dive or colony returns to it if it has your latest move, is unfinished, and wasn't left by "Leave".
- A colony is still scored once. If one of the three has an ordinary round kept, the expedition can't begin, and the page names the first such colony. A damaged round doesn't count, since it opens unplayed.
- Once it has begun, its colonies are never dealt. Their ordinary links, and tabs already on them, go to the expedition, at that colony's reveal if it has one.

## Names and flags

During the questions, neither the accused's flag nor a name covers the head of a guess's arrow. One that would is moved to another place by its crab.

In the reveal, once the crabs have settled, in both views and from 390 pixels wide, no name or flag covers a crab's shell, a delay, or the head of a wrong guess or of an arrow on the picked chain. The leader and the accused always have their flags, which shrink in a crowd. A name with no clear place by its crab is left off. It still shows while the pointer or the focus is on that crab, and may then cover anything but a delay. The Claws tab names the whole chain.

## The browser's graphics

If the browser's graphics are reset, the picture and the traces are drawn again as they were once it has restored them, with no reload, even while paused.

In a high-contrast theme, light or dark, the picture and the traces keep their dark backgrounds, so every name, gap, ribbon, ring, guide and delay shows. The chosen row has an amber frame, and its name is on amber.

## The rules

The rules below are **proved** of the code that works them out, unless it panics. Three things lie between that code and the player, and are only tested:

- That the page hands that code the right move, and draws and saves its answers faithfully.
- That a tab applies each move and breath to the expedition that it has open, and shows that expedition's own film and score.
- That a dive and a number still give the same puzzle in a later version of the page, so that kept moves and links mean what they did. The tests pin five numbers' puzzles, on both sides of 20270110, and open what an earlier version kept.

The colony:

- It has exactly one leader, and every other crab copies one neighbor, which is a crab on one of the six spots around it.
- No chain is circular: from any crab, the links lead to the leader without meeting a crab twice.
- Every delay is a positive whole number of ticks, within its dive's range.
- A crab's lag behind the leader is the sum of the delays along its chain, and is shorter than the dance.
- There's a name for every crab.
- From 20270110 up, it's given a source of random numbers that no other colony has. It's only tested that it draws from that source alone, and so is unrelated to the others.

The dances, in every puzzle:

- At every tick, a follower has the rhythm that its model, the crab that it copies, had one delay before. These are the same links that your guesses are scored by.
- Each claw is within 5 parts in 100 of where the model's was, except at the follower's own hiccup, which is one tick in 100.
- With the delays taken out, every crab has the leader's rhythm at every tick.
- With the delays taken out, a crab has all the hiccups of each crab on its chain from the leader, and lacks at least one of every other crab's.

A round:

- An accusation brings five unanswered questions, about five different crabs. None is the leader or the accused.
- Between the accusation and the reveal, any neighbor is accepted as an answer, and no other crab is. The other four answers stay as they were.
- An accusation is final, no move changes the puzzle, and nothing changes after the reveal.
- A lamp is spent just when the dive has one left and it would light a crab that's dark. It lights its crab and that crab's neighbors, and no others.
- An accusation's credit goes by its number of copying links from the leader: 50 for the leader, 30, 20, 10 and 5 for one to four links, and 2 beyond that.
- A round has a total just when it's been revealed. That's the credit plus 10 for each right link, and is 100 just when every guess is right.
- Each arrow that's listed for the tree is a real link, with that link's delay. Once the tree has grown, no link is left out.

A kept round:

- Any round can be written as text and reopened as that same round, with the same lamps left and the same total.
- Kept moves are accepted just when they keep the rules above for lamps, the accusation, answers and the reveal.

An expedition:

- Its colonies are the Glow, Gloom and Abyss of its number, and nothing happens in one until the one before it is revealed.
- Breaths spent and breaths left make 30. A breath is spent just when it's for the first unrevealed colony and there's air. No other move changes the air, and a revealed colony never changes.
- A colony's film is ticks 0 to 10 and ten more for each of its breaths, until its reveal, and then it's the whole dance.
- The film gives nothing else away: its claws, hiccups and changes of rhythm depend only on the ticks that are on it. A step or a scrub ends up on one of those ticks.
- It has a score just when all three colonies are revealed. That's their totals plus 2 for each breath left.
- In ticks 0 to 99, the leader has just one hiccup, and every other crab has more. So ten breaths are enough to tell the leader. It's only tested that a hiccup shows as a bubble, even in the dark, and that ten breaths show the links too.
- It can be written as text and reopened as that same expedition, with the same air and score.
- Its kept moves are accepted just when all three rounds are legal, come in order, and spend no more than 30 breaths.

The best scores:

- A round or an expedition earns just its revealed colonies' totals, each for its own dive, and a finished expedition's score.
- Merging two lists of bests loses none, lowers none and makes none up.

A gap:

- It's exact: the two crabs take up every rhythm just that many ticks apart. It's the difference between their lags, whoever copies whom.
- If one crab has a gap from another, that other has the opposite gap from it.
- Two different crabs have a gap just when both are lit, and the film shows both making the same change of rhythm. So in an expedition, every gap can be counted between two ticks that are on film.

These are **checked on every call**, by a panic, and the tests have never met one:

- A colony grows at random until it has filled its map. That it doesn't get stuck first isn't proved. It could only do so on a map that's in two pieces, and then every seed would fail the tests.
- A crab that the page accuses, puts a lamp by or gives a gap for, or a question that it answers, is one that the round has.

These are **only tested**:

- The puzzle is fair. A solver that sees only the dances and the spots finds every link and delay by the clue that the page gives, in each dive's first 200 puzzles and for generated seeds. Playing by that clue scores 100.
- Ten breaths are enough. A solver that sees only ticks 0 to 110 and the spots finds the leader and every link, by the colors and rings that the questions show. The tests try each day of January 2027 and generated numbers, and it was run once on 100,000 expeditions.
- The leader can be anywhere, its rhythm changes twelve times a minute, no copy is perfect, a follower's hiccup moves its claws, and no two crabs share a name.
- From 20270110 up, knowing one colony doesn't help to guess another. The tests count to the leaders of 3,000 numbers, and look for a correlation between any of eight traits, across the dives of one number and of the next.
- The order of the questions.
- In an ordinary round, every lit neighbor of a lit crab has a gap, since the dance has changes to count from. The tests count the gaps from the dances alone, in generated colonies and after each breath of generated expeditions.
- A gap's words, including which way is "ahead", the rows that it's on, and that it fits. That's measured at three window sizes, in one font, with gaps of two digits. There's no room for three, but the longest gap in each dive's first 200,000 colonies is 47.
- All that the page does and shows. The page tests play a known colony, and read back its scores and lists, and the pixels of its crabs, lamps, traces and arrows. That includes where Play stops, and that no bubble, ribbon, guide or ring comes from before tick 0.
- The delays that are painted on the arrows and the traces, which the tests read back by the shapes of their digits. They're on the picture's front layer, and clear of each other in generated colonies, including very bushy ones.
- Saving each move, sharing it between tabs, choosing which round to open, and the best scores. Two tabs take turns at drawn rounds, with a break after every move, beside a round that has none. They do the same with two expeditions, beside a plain tally of the air.
- That the bests are at least the totals and the score of whatever is open. That's checked after every event in every page test, and test/full_storage.py tries a storage that's really full.
- That a colony belongs to its round or its expedition and never both, and that a tab which slept or couldn't save gives no kept breath back.
- Where the names and flags go, and that a flag always finds a clear place, as every name does during the questions, in generated colonies and in the browser's own layout. It's proved only that a name keeps off the circles that it's told to, and not that those are where the shells, heads and delays are.
- That no style hides a delay or a shell, and that a name which was left off shows for the pointer and the focus. test/in_sight.py looks at screenshots of one colony on a phone.
- That every canvas comes back after a reset. test/graphics_reset.py restarts a software GPU at each step of a round and of an expedition, and compares the pixels.
- What shows in a high-contrast theme. test/high_contrast.py measures contrasts in screenshots of Chromium's emulation of a light one and a dark one.
- The tree's arrows and delays leave some of each wrong guess in sight, in generated colonies.

## The code

In site/src, rules/ has the colony, the dance, its film, the gaps, the score, the bests, and the moves of a round and of an expedition, with no vars or views. state/ has the vars and the storage, paint/ draws on the canvases and places the names, and views/ has the markup. The painters take a dance only as a clip of its film, which keeps unfilmed ticks off the canvases. A kept round or expedition holds only its moves, so a dive and a number must keep giving the same puzzle. A puzzle that has to change needs a new key for its moves, as the mended ones have in state/kept.stet.

A page test can't restart the GPU, turn on a high-contrast theme or fill storage as a real browser does. The scripts that need those drive Chromium through test/chromium.py.

The page uses Stet's look, icons, dialog, tabs, toasts, tooltips, shortcuts and data table. It leaves out three parts that might have fitted:

- extra/tree_view draws a folding outline, and the reveal needs the whole tree at once, made of dancing crabs.
- extra/zoomable would hide part of the colony, where the game is to watch a ripple cross all of it.
- extra/panes would have little to resize, since the picture has a fixed shape.
