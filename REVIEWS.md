# Reviews

## 2027-01-09, of 1108ed3

### Bugs

Both need a second batch of files to be added while the first is still going in. Ninety three-round files took 0.7 seconds to go in here, and 4 seconds with Chromium's CPU slowed four times, to stand in for a slow device.

**1. Two tabs that add files at the same time lose players, and both say that they all went in.**
- Input: open "Measure a group" in two windows, with an empty group and 100 good files of different players, three rounds each. Drop 90 in one window. Drop the other 10 in the second window half a second later, or two seconds later with the CPU slowed four times.
- Right answer: 100 players, or a warning about those who weren't kept. By rules 6 and 10, a tab never writes over what another has saved. Rule 6 allows a loss when two tabs answer the same feather, but these are different players.
- What it did: the windows said "90 players went in." and "10 players went in.", with no warning. The saved group had 91 and 98 players in two tries at full speed, and 92 and 90 when slowed. Dropping 50 in each at once left 69. The count above the list was right, but nothing says who is missing. With a second between the drops at full speed, all 100 stayed.

**2. A bad file is left out without a word if more files are added before its batch is done.**
- Input: in one tab, drop 90 good three-round files followed by bad.json, which holds `nope`. Drop one more good file half a second later, or two seconds later with the CPU slowed four times.
- Right answer: "bad.json was refused. It can’t be read as a player’s answers.", as when the first batch is dropped alone. Rule 8 says that a file is refused by name and with its reason, and README.md that a refusal has to stay until it's dealt with.
- What it did: it listed 91 players, and said only "1 player went in." The refusal wasn't drawn in any frame, in three tries out of three.

### For the owner to decide

These are as README.md describes them, but could hurt a user.
- **Should "Start over" in a tab that has stopped following erase answers that it never showed?** After failed saves, one tab stood at 9 feathers while another went on to save 11. Rule 6 gives starting over as a way out, and doing so in the first tab erased the 11. "Empty the group" likewise erased a player whom that tab had never listed.
- **Should a damaged save be announced?** With the saved text cut short, a study opens on the first screen, and a group says "Nobody is in the group yet." Neither says that anything was lost. The owner has settled this for a study, but a group may hold a whole class's answers.
- **Should the warm-up after a missed feather say what it is?** After M on feather 3, the heading is "The last feather again, to warm up", and feather 2 falls. The player may take that for the one they missed. The ticket has the missed one fall again, which is README.md's open question.
- **Should a feather that's turned end for end make a different round?** A copy of a file with 180° added to one feather goes in as a second player, so the same answers count twice. It takes editing by hand.

### What else was tried, and held

All but the last of these used the built site in a real Chromium.
- A whole round by pointer and keys, with four misses and a reload. The saved answers were those given, and the pull agreed with a separate least-squares fit. So did the pull of a group of 100, and each player's own.
- Exact answers, a constant miss, a needle that's always upright, and a miss of 90° every time. None was told of a pull, and a player who copied the feather before was.
- Double clicks and double taps, a held M, M with Ctrl, Alt or Meta, M during a drag, letting go outside the dial, a hidden tab, and a wait of 90 seconds, which isn't a break.
- A browser killed 0.3 seconds after a save, full storage, two tabs sealing one feather at once, and going back to a tab after another had played.
- Files that were empty, cut short, doubled, deeply nested, in UTF-16, with a byte order mark, a folder, or 3 GB long. The same file twice, odd names, and removing from a sorted list.
- Windows of 320 by 568 and 568 by 320. In the second, "Begin" is mostly out of view until its panel is scrolled.
- A separate model of how much of a shared habit gets past the fit, for waves of 3 to 24 crests. None came near the eight crests that README.md names as the worst.

## 2027-01-09, a second review, of 60a1c22

The code hasn't changed since the review above, whose two bugs weren't tried again.

### Bug

**3. After the browser's graphics restart, the needle is drawn in the wrong place and a touch gives a wrong answer. Results lose all their pictures.**

A browser wipes every canvas when its graphics process restarts, as it can after a driver's reset or when a phone is short of memory, and the page goes on running. Here that was brought on by the DevTools command `Browser.crashGpuProcess`. How often it happens on real devices wasn't measured.

- Input, in play: use a touch screen of 390 by 780, with a pixel ratio of 2. Seal one feather, pause, restart the graphics, and press "Continue".
  - Right answer: the amber is on its branch, and the needle points where it's dragged, as README.md says.
  - What it did: the forest and the branch were gone, and the amber was drawn at half size in the top left corner, while the part that takes touches stayed in the middle. Of eight touches around the drawn amber's rim, five did nothing. One at 3 o'clock, which should lay the needle level, set it to 9° left. One at 6 o'clock, which should stand it upright, set it to 46° left, and that was sealed and saved as a measured answer, with no warning. It stayed so for the next feather, and came right when the window changed size. With a pixel ratio of 1, the forest was wiped too.
- Input, on the results: finish a round, let the amber clear, and restart the graphics.
  - Right answer: every true feather beside its ghost, and the curve, as SPEC.md says.
  - What it did: all 37 drops, the close-up and the four charts were blank, and stayed so. Changing the window's width brought back the charts, but not the feathers or their ghosts. No answer was lost.

### For the owner to decide

- **Should "Empty the group" also stop files that are still going in?** With the CPU slowed four times, choose 90 three-round files, and empty the group a second or two later. About 40 were erased and the rest went on in, which left 46, 49 and 47 players in three tries. The page does count them, but someone who was undoing a wrong batch keeps half of it. "Back" doesn't stop a batch either, and the page then said "51 players went in." of 80 that had.
- **Should a small laptop show the line of keys?** It's hidden in any window up to 640 high, such as 1366 by 625, even with a keyboard. Nothing else on the page tells of M, Space or the arrows.
- **Should removing one player ask first, or be undoable?** One click does it. If they came in by "Add my rounds" and the study has since been started over, as on a shared computer, that was the only copy of their answers.

### What else was tried, and held

All of this used the built site in a real Chromium.
- The story of each of the 108 measured drops in three rounds, against a separate calculation. The table of answers, sorted by four columns and scrolled to its end.
- Picking each of nine players in the chart, and some by keyboard, with names that were repeated, long, numeric, Hebrew or Arabic. Scrolling through 100 players and removing one, a double click on Remove, and choosing a removed player's file again.
- Real downloads under nine odd names, with slashes, quotes, dots, emoji or half a surrogate pair. Each file had the exact answers, and was read back.
- A reload at the instant of sealing or of melting, leaving in the middle of a feather and going back, a clock that's set back 400 days, and storage that's blocked altogether, which warns.
- Pressing "Begin" after a crash, in the 0.1 to 0.4 seconds before the saved answers come back. They still came back.
- The keys after a click on the forest or on a disabled button, aiming at 24 angles, and 20 resizes in one turn.
- A turn's buttons in 16 more windows, from 280 by 653 to 1366 by 657. All could be pressed, except that "I missed it" is out of view at 320 by 256, which is a laptop at 400% zoom.
