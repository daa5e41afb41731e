# Feathers in Amber

A feather lands on a branch, and cloudy resin hides it. You turn a needle to the tilt that you remember, and the next one falls. After 37 feathers the amber clears, showing each true feather beside its remembered ghost, and whether your answers leaned toward the feather before or away from it.

Drag the needle or use the arrow keys, with Shift for single degrees. Space or Enter seals an answer, and Escape pauses. You can try a practice feather first, or look at a made-up player's results. Answers are saved in the browser, and never leave it.

One round often can't tell a pull of a few degrees from luck, and the page then says so. You can play up to three, which are measured together.

    stet run --watch    # serves the page, and needs Node 22.15 or later
    stet prove          # proves the claims
    stet test           # runs the tests, some of which need Chromium
    stet release        # writes the site to site/dist

It's written in Stet, whose pages are experimental. It has been tried only in Chromium, and only by simulated players.

## The rules

1. **The steps are balanced.** A round steps by 10°, 20°, 30°, 45°, 60° and 75°, three times in each direction, in a random order from a random start. Only whole rounds are measured, without their first feather, which has none before it.
2. **Habit is removed first.** A least-squares fit takes out a liking for upright or level, a liking for or against the diagonals, and a constant lean. The pull is the height of a curve that's fitted to what's left. That curve's shape is fixed, and peaks at a gap of 25°. A miss of over 30° counts as 30°, since dropping it would unbalance the steps.
3. **An effect has to beat the shuffles.** What's left of the answers is dealt out to the same steps in 999 shuffled orders. An effect is claimed only if at most 19 of those lean as hard in either direction, or 14 after a second or third round. That shares a 5% allowance for flukes among the three looks.
4. **A break doesn't break the chain.** After a pause, a reload or a hidden tab, the last feather falls again without being recorded, so the next one still follows it. A feather that was interrupted is therefore seen twice.

## What's proved

- Every sequence, even one that's read back from storage, uses each planned step three times in each direction, and no other step.
- The finished rounds are all whole, and there are at most three. Each answer of a round is paired with its own feather and the one before.
- A recorded feather is always the next in its sequence, and is marked as following the one that was planned before it.
- Sealing does nothing until the needle's turn has come. It then adds just that needle to the answers, or nothing for a practice or a repeated feather, and changes no earlier answer. When that turn comes is only tested.
- There are 999 shuffles, and each is a reordering of the same leans. An effect is claimed exactly when the real score isn't zero and no more shuffles match it than rule 3 allows, and never in the direction opposite to that score. Working out the scores is only tested.
- "Start over" runs only after the player has confirmed it.

## What's only tested

- Removing the habit, and the size of the pull. These use floating point. They're tested on made-up players whose pull and habit are known, and against figures that were worked out separately.
- How often luck fools the page. Of 400 made-up players with a habit and no pull, at most 5% may be told of one in three rounds.
- All that's drawn and said, and the pointer, keys, timing and saving. Page tests play a whole round, and read back the words and the pixels of the feathers, ghosts and charts.

## The code

In site/src, rules/ has the experiment, with no vars or views, and paint/ draws on the canvases. play.stet holds the state, wording.stet puts numbers into words, and views/ has the markup.

The page uses Stet's look, dialog, tabs, icons and data table. It leaves out widgets/shortcuts, since its keys work one dial and a held key has to repeat for turning but not for sealing. It leaves out widgets/tooltips, since a drop's story has to show on a touch screen too.
