# Reviews

## 2027-01-08, at a5fcb91

One small bug, which needs the browser's storage to be full. No wrong gap, score or count of air was found.

### Bug

**A best score is lost, with no warning, if its reveal is made while storage is full.** The reveal itself is kept.

- Input: open `?dive=glow&colony=7` in a browser that has kept nothing, and accuse Lint. Fill the site's local storage with other keys. Go to question 5, press "Reveal" and "Reveal anyway", and reload.
- Right answer: the header has "Glow 50", at least once there's room again, or else the player is told that it wasn't saved. README.md says that the browser keeps your best score in each dive, and a colony can't be played again to earn it back.
- What it did: the header has "Glow 50" until the reload. After that, the round reopens at "50 of 100", and Glow has no best. The browser asks nothing before the reload.
- It's lost even if room has been made in time. Open `?expedition=7`, fill storage, accuse Lint and reveal with no answers. Free the storage, press "Go on" and F, and reload. The expedition is kept, with Glow's 50 in it, but Glow has no best, though "each total counts for its dive's best". The best does survive if Gloom is revealed before the reload.

### For the owner to decide

README.md names each of these, and each was tried.

1. **Gaps make an expedition much easier to study beforehand.** In `?dive=glow&colony=20270108`, starting at the top left crab and always picking the neighbor that's furthest ahead reaches the leader, Wisp, in five clicks. Nothing is kept, and Expedition 20270108 then gives 50 for Wisp with all 30 breaths left. Should a daily number's ordinary links lead to its expedition?
2. **One ordinary move bars that day's expedition for good, with no warning first.** Put the lamp in `?dive=abyss&colony=20270108`, and "Expedition" says "Abyss 20270108 has been played". The link button no longer gives out such a link, so it takes an older one or a typed one.
3. **An expedition holds back gaps, though the ticket wants them "in any round".** In Expedition 7, Olaf's five lit neighbors have none at first. Four come with the first breath, and Lint's with the fifth. Until then the row doesn't say why, though "How to play" does.
4. **Of two tabs' moves at the same instant, one is lost.** Ten pairs of simultaneous breaths spent ten. Both tabs then agreed on the air and the film, so nothing was gained, and a person could hardly do it by hand.

### What was tried

All but the last line were on the built page in Chromium. No other browser, real phone or real screen reader was tried.

- **Gaps and scores,** in 24 colonies of all three dives, including numbers 0 and 4294967295, and Glow 107260. Over 1,900 gaps matched the delays in the reveal, and over 500 the ribbons' own pixels. Each was the opposite from the other side, and none showed in the dark. With every answer changed once, each total matched the revealed tree, and survived a reload.
- **A gap's fit,** at ten window sizes from 390 to 2560 wide, with the browser's font at 16, 20 and 24 pixels. The least room to spare was 0.9 pixels.
- **Three tabs at once,** for 1,560 random clicks, keys and visits. No breath came back, no accusation or reveal changed, no colony was both a round and an expedition's, and nothing panicked.
- **Doing things twice:** double clicks and taps on "Accuse", "Reveal" and "Go on", at four sizes; F and Enter held down; F with Ctrl, Alt or Meta, and behind a dialog.
- **Odd surroundings:** 13 odd addresses, nine time zones, storage that's blocked or really full, resizing during a reveal, and going on from the family tree with the delays taken out.
- **Flags on a phone,** by a test that isn't committed: every accusation in 600 Abyss and 200 Gloom colonies, in both views, with random guesses. Each flag found a clear place.
