# Reviews

## 2027-01-09, of 1108ed3

### Bugs

Both need a second batch of files to be added while the first is still going in. Ninety three-round files took 0.7 seconds to go in here, and 4 seconds with Chromium's CPU slowed four times, to stand in for a slow device.

**1. Two tabs that add files at the same time lose players, and both say that they all went in.**
- Input: open "Measure a group" in two windows, with an empty group and 100 good files of different players, three rounds each. Drop 90 in one window. Drop the other 10 in the second window half a second later, or two seconds later with the CPU slowed four times.
- Right answer: 100 players, or a warning about those who weren't kept. By rules 6 and 10, a tab never writes over what another has saved. Rule 6 allows a loss when two tabs answer the same feather, but these are different players.
- What it did: the windows said "90 players went in." and "10 players went in.", with no warning. The saved group had 91 and 98 players in two tries at full speed, and 92 and 90 when slowed. Dropping 50 in each at once left 69. The count above the list was right, but nothing says who is missing. With a second between the drops at full speed, all 100 stayed.

**2. A bad file is left out without a word if more files are added before its batch is done.**
- Input: in one tab, drop 90 good three-round files followed by bad.json, which holds `nope`. Drop one more good file half a second later, or two seconds later with the CPU slowed four times.
- Right answer: "bad.json was refused. It can’t be read as a player’s answers.", as when the first batch is dropped alone. Rule 8 says that a file is refused by name and with its reason, and README.md that a refusal has to stay until it's dealt with.
- What it did: it listed 91 players, and said only "1 player went in." The refusal wasn't drawn in any frame, in three tries out of three.

### For the owner to decide

These are as README.md describes them, but could hurt a user.
- **Should "Start over" in a tab that has stopped following erase answers that it never showed?** After failed saves, one tab stood at 9 feathers while another went on to save 11. Rule 6 gives starting over as a way out, and doing so in the first tab erased the 11. "Empty the group" likewise erased a player whom that tab had never listed.
- **Should a damaged save be announced?** With the saved text cut short, a study opens on the first screen, and a group says "Nobody is in the group yet." Neither says that anything was lost. The owner has settled this for a study, but a group may hold a whole class's answers.
- **Should the warm-up after a missed feather say what it is?** After M on feather 3, the heading is "The last feather again, to warm up", and feather 2 falls. The player may take that for the one they missed. The ticket has the missed one fall again, which is README.md's open question.
- **Should a feather that's turned end for end make a different round?** A copy of a file with 180° added to one feather goes in as a second player, so the same answers count twice. It takes editing by hand.

### What else was tried, and held

All but the last of these used the built site in a real Chromium.
- A whole round by pointer and keys, with four misses and a reload. The saved answers were those given, and the pull agreed with a separate least-squares fit. So did the pull of a group of 100, and each player's own.
- Exact answers, a constant miss, a needle that's always upright, and a miss of 90° every time. None was told of a pull, and a player who copied the feather before was.
- Double clicks and double taps, a held M, M with Ctrl, Alt or Meta, M during a drag, letting go outside the dial, a hidden tab, and a wait of 90 seconds, which isn't a break.
- A browser killed 0.3 seconds after a save, full storage, two tabs sealing one feather at once, and going back to a tab after another had played.
- Files that were empty, cut short, doubled, deeply nested, in UTF-16, with a byte order mark, a folder, or 3 GB long. The same file twice, odd names, and removing from a sorted list.
- Windows of 320 by 568 and 568 by 320. In the second, "Begin" is mostly out of view until its panel is scrolled.
- A separate model of how much of a shared habit gets past the fit, for waves of 3 to 24 crests. None came near the eight crests that README.md names as the worst.
