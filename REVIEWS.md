# Reviews

The four bugs below have since been fixed, the first only for numbers from 20270110 up. The owner has settled the questions as README.md has them.

## 2027-01-08, second review, at 384287a

Three bugs. The first affects every expedition, and the other two need unusual conditions. No code has changed since the review below, so its bug and its four questions are still open.

### Bugs

**1. In every expedition, Glow's reveal gives away the leaders of Gloom and Abyss.** Count the crabs row by row from the top left. If Glow's leader is number g, then Gloom's is one of the two crabs at about 1.5g, and Abyss's is number 2g - 1 or 2g. So all three sit about as far down their pictures, which a daily player could notice.

- Input: open `?expedition=20270110` in a browser that has kept nothing. Accuse any crab, and reveal. The leader is Fern, the 22nd crab. Go on, and with no breath, lamp or Play, accuse the 33rd, Moss, and reveal. In Abyss, accuse the 44th, Una.
- Right answer: one colony's reveal says nothing of who leads the next, so these guesses are right one time in 36 and one in 48. README.md says that "the leader can be anywhere", and that in an expedition "looking costs something". This uses no ordinary link, so a player who keeps to the honor rule gets it too.
- What it did: both accusations earned 50, with all 30 breaths left. Today's leaders are the 14th, 21st and 27th crabs, and Expedition 7's are the 17th, 26th and 34th.
- How often: both leaders were among those two crabs on all 365 days of 2027, and for all of 3,000 other numbers. Guessing this way, with the earlier reveals to go by, found Gloom's leader on 228 of the days and Abyss's on 299. The two accusations averaged 85 points of 100, where always accusing one crab in the middle averaged 25.

**2. If the browser's graphics are reset, the crabs vanish and the ribbons lie beside the wrong names.** That happens when its GPU process restarts, as after a driver's reset. A reload mends it.

- Input: with canvases drawn by the GPU, open `?dive=glow&colony=7` and pick Olaf. Restart the GPU process, and press Play. Here that was DevTools' `Browser.crashGpuProcess`, in Chromium started with `--use-gl=angle --use-angle=swiftshader --enable-unsafe-swiftshader --ignore-gpu-blocklist --enable-gpu-rasterization`.
- Right answer: the colony and its traces are drawn again once the browser has restored the canvases, as it did here. SPEC.md's game is to watch the crabs.
- What it did: after ten seconds of play there was still no crab and no seabed, only names, smoke and bubbles. The six ribbons were half their size, two to a row, so Tuft's lay in Olaf's row, and the rows of Lint, Una and Wisp were empty. Nothing said to reload. In Expedition 7, F still spent a breath on the empty picture.

**3. In a light high-contrast theme, the hiccups' rings can't be seen.** They're white on white.

- Input: emulate `forced-colors: active` with `prefers-color-scheme: light`. Open `?dive=glow&colony=7`, accuse Olaf, and answer Lint.
- Right answer: each row shows its rings, as it does in the dark high-contrast theme. The page says to find the neighbor "with the same pattern of rings but one fewer".
- What it did: only Lint's row, the chosen one, showed a ring. Fern's, which every neighbor has to be compared with, showed none, and nor did Rita's, Otto's or Tuft's.

### For the owner to decide

**May a number's puzzles change, to mend bug 1?** README.md says that a dive and a number must always give the same puzzle, since kept rounds and links rely on it, and that Expedition N is Glow N, Gloom N and Abyss N. Both can't hold for a number that's mended.

### What was tried

This was on the built page in Chromium, apart from the counts in bug 1 and the last line, which came from `stet eval`. Eight expeditions were played on the page to confirm bug 1. No other browser, real phone, real GPU or real screen reader was tried. None of the following found a bug.

- **The reveal's line-up,** for all 216 crabs of six colonies, at tick 0, 300 or 599. With the delays taken out, every row had the leader's colors, and each chain's delays added up to its lag.
- **Keys alone,** through an expedition's Glow, for 100. F and "." work from the slider, and F with Caps Lock. F does nothing on a Russian layout, where the button is still there.
- **Back,** to a page that the browser had held in memory while its round or its air changed elsewhere. It caught up both times.
- **Storage:** 30,000 kept rounds, with which the page opened in a second; five damaged or odd lists of best scores; and storage cleared during an expedition.
- **Windows:** eight sizes, including phones on their sides and short laptops. At 320 wide, the page scrolls sideways by 6 pixels. In 60 Abyss reveals at three touch sizes, the "Seafloor" and "Family tree" buttons hid no flag or name.
- **Others:** double clicks and taps on "Stay" and "Keep guessing", which changed no answer; six locales, including Thai, Persian and Japanese calendars; a refused clipboard; and 60 rounds in one tab, where memory leveled off under 7 MB.
- **Old links:** 120 puzzles have the same colony, names and questions as when rounds were first kept.

## 2027-01-08, at a5fcb91

One small bug, which needs the browser's storage to be full. No wrong gap, score or count of air was found.

### Bug

**A best score is lost, with no warning, if its reveal is made while storage is full.** The reveal itself is kept.

- Input: open `?dive=glow&colony=7` in a browser that has kept nothing, and accuse Lint. Fill the site's local storage with other keys. Go to question 5, press "Reveal" and "Reveal anyway", and reload.
- Right answer: the header has "Glow 50", at least once there's room again, or else the player is told that it wasn't saved. README.md says that the browser keeps your best score in each dive, and a colony can't be played again to earn it back.
- What it did: the header has "Glow 50" until the reload. After that, the round reopens at "50 of 100", and Glow has no best. The browser asks nothing before the reload.
- It's lost even if room has been made in time. Open `?expedition=7`, fill storage, accuse Lint and reveal with no answers. Free the storage, press "Go on" and F, and reload. The expedition is kept, with Glow's 50 in it, but Glow has no best, though "each total counts for its dive's best". The best does survive if Gloom is revealed before the reload.

### For the owner to decide

README.md names each of these, and each was tried.

1. **Gaps make an expedition much easier to study beforehand.** In `?dive=glow&colony=20270108`, starting at the top left crab and always picking the neighbor that's furthest ahead reaches the leader, Wisp, in five clicks. Nothing is kept, and Expedition 20270108 then gives 50 for Wisp with all 30 breaths left. Should a daily number's ordinary links lead to its expedition?
2. **One ordinary move bars that day's expedition for good, with no warning first.** Put the lamp in `?dive=abyss&colony=20270108`, and "Expedition" says "Abyss 20270108 has been played". The link button no longer gives out such a link, so it takes an older one or a typed one.
3. **An expedition holds back gaps, though the ticket wants them "in any round".** In Expedition 7, Olaf's five lit neighbors have none at first. Four come with the first breath, and Lint's with the fifth. Until then the row doesn't say why, though "How to play" does.
4. **Of two tabs' moves at the same instant, one is lost.** Ten pairs of simultaneous breaths spent ten. Both tabs then agreed on the air and the film, so nothing was gained, and a person could hardly do it by hand.

### What was tried

All but the last line were on the built page in Chromium. No other browser, real phone or real screen reader was tried.

- **Gaps and scores,** in 24 colonies of all three dives, including numbers 0 and 4294967295, and Glow 107260. Over 1,900 gaps matched the delays in the reveal, and over 500 the ribbons' own pixels. Each was the opposite from the other side, and none showed in the dark. With every answer changed once, each total matched the revealed tree, and survived a reload.
- **A gap's fit,** at ten window sizes from 390 to 2560 wide, with the browser's font at 16, 20 and 24 pixels. The least room to spare was 0.9 pixels.
- **Three tabs at once,** for 1,560 random clicks, keys and visits. No breath came back, no accusation or reveal changed, no colony was both a round and an expedition's, and nothing panicked.
- **Doing things twice:** double clicks and taps on "Accuse", "Reveal" and "Go on", at four sizes; F and Enter held down; F with Ctrl, Alt or Meta, and behind a dialog.
- **Odd surroundings:** 13 odd addresses, nine time zones, storage that's blocked or really full, resizing during a reveal, and going on from the family tree with the delays taken out.
- **Flags on a phone,** by a test that isn't committed: every accusation in 600 Abyss and 200 Gloom colonies, in both views, with random guesses. Each flag found a clear place.
