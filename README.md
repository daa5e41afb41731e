# Feathers in Amber

A feather lands on a branch, and cloudy resin hides it. You turn a needle to the tilt that you remember, and the next one falls. After 37 feathers the amber clears, showing each true feather beside its remembered ghost, and whether your answers leaned toward the feather before or away from it.

Drag the needle or use the arrow keys, with Shift for single degrees. Space or Enter seals an answer, and Escape pauses. If you blinked, press M or "I missed it" for another go at that feather. You can try a practice feather first, or look at a made-up player's results. Answers are saved in the browser, and leave it only in a file that you ask for.

One round often can't tell a pull of a few degrees from luck, and the page then says so. You can play up to three, which are measured together.

A class or some friends can do much better by pooling their answers. Each chooses "Save my answers" on their results, and one of them adds the files under "Measure a group". **Gather everyone before you clear the group's amber, since each further look is another chance of a fluke.**

    stet run --watch    # serves the page, and needs Node 22.15 or later
    stet prove          # proves the claims
    stet test --scripts # runs the tests, some of which need Chromium and Python
    stet release        # writes the site to site/dist

It's written in Stet, whose pages are experimental. It has been tried only in Chromium, and only by simulated players.

## The rules

A *trial* is one feather's go, from its fall to its answer. A player's *study* is all of their rounds.

### Playing

1. **Each feather is seen, and then hidden.** It's covered 1.7 seconds into its trial, and the needle comes 0.9 seconds later, at a random tilt. A stalled frame counts as 0.2 seconds at most. A drag ends with its trial, so it can't carry one answer into the next.
2. **A missed feather gets another go.** "I missed it" and M work only while the needle can be turned, for any feather and any number of times. M may be capital or small, does nothing with Ctrl, Alt or Meta, and counts once however long it's held. The feather falls again with the same tilt, heading and timing, and its needle starts at a fresh random tilt. Space then seals, wherever the focus was. Saying so never records, loses or changes an answer, and leaves no mark in the results or a file. A finished round has exactly one answer for each of its 37 feathers.
3. **A measured feather always follows the one before it.** So after a break or a missed feather, the last one that was answered falls again as a *warm-up*, which isn't recorded. Its heading has its own number and the next, as in "Warm-up: feather 5, then 6". The interrupted feather is then seen a second time, and is measured like any other.
   - A pause, a reload and a hidden tab are breaks. So is a trial that can't be drawn, from the moment that its feather starts to fall. A long wait never is.
   - A missed practice feather, warm-up or first feather of a round falls again at once.
4. **The line of keys is hidden** on touch screens and in windows up to 640 pixels high. The keys still work there.
5. **Pictures outlast a restart of the browser's graphics.** Each is back as it was within two seconds of the browser being able to draw, and whatever was picked stays picked. So the needle is always drawn where it's touched.

### Measuring

6. **The steps are balanced.** A round steps from feather to feather by 10°, 20°, 30°, 45°, 60° and 75°, three times in each direction, in a random order from a random start. Only whole rounds are measured, without their first feather, which has none before it.
7. **Habit is removed first.** A least-squares fit takes out a liking for upright or level, for or against the diagonals, and for the tip to point up or down, as well as a constant lean. The pull is the height of a curve that's fitted to what's left. That curve's shape is fixed, and peaks at a gap of 25°. A miss of over 30° counts as 30°, since dropping it would unbalance the steps.
8. **A pull has to beat the shuffles.** What's left of the answers is dealt out to the same steps in 999 shuffled orders. A pull is claimed only if it isn't zero and at most 19 of those lean as hard in either direction, or 14 after a second or third round. That shares a 5% allowance for flukes among the three looks.
9. **A group's players are measured apart, and their scores are added.** Each player's own habit is removed, each of the 999 shuffles keeps every answer with its player, and all measured answers weigh alike. The group's pull is judged as a first round's is. At one look, at most 5% of groups with no pull are told of one, however their habits differ. Names and the order of adding change no figure, and a full group takes three seconds at most.
10. **A group's results show only when they're asked for,** and need two players. Leaving the group hides them again, and so does any change to it, even from another tab.

### Gathering a group

11. **Answers leave the browser only in a file that the player asks for.** It has every finished round, and a name of 1 to 30 characters (Unicode code points) once trimmed. The example can't be saved.
12. **Only whole, balanced rounds count.** A file is refused, by name and with its reason, if it can't be read, has a bad name, breaks rule 6, has no rounds or more than three, repeats a round, or would add a 101st player. Those chosen with it still go in. One's own rounds are judged as a file is. Names may repeat.
13. **No round counts twice.** Rounds with the same feathers in the same order are the same round, and turning one feather end for end makes a different round. A file that has all of a listed player's rounds and answers, followed by new rounds, replaces that player, name included. An equal or earlier copy changes nothing, and is said to be already in. Any other overlap is refused.
14. **Every file is accounted for.** Batches that overlap get one report, which covers every file, and one's own rounds if they're added meanwhile. "Back" lets files go on in, and the whole report is there on returning. Only once they're all in is it cleared by adding more, removing a player or "Back". A reload drops the report and any files that were still waiting, without saying so.

### Keeping and erasing

15. **The study and the group are each kept, apart from the other.** They outlast a browser that crashes, and a reload shows one's own study, with the group still there to open. A tab follows what other tabs have saved, and never writes over it. Windows change the group one at a time, and a file at a time, so rule 13 and the limit of 100 hold across them. A player who's said to have gone in stays until they're removed or replaced or the group is emptied, unless the page warns. There are these limits:
    - If a save fails, the page goes on, and the next answer or change tries again. The pause, the results or the group's screen warns until one succeeds. If another tab saves meanwhile, this one keeps its own, stops following, and saves nothing more until it's reloaded, or starts over or empties the group.
    - If two tabs answer the same feather at once, only one of those answers is kept.
    - If a saved study or group can't be read, the page shows an empty one, and doesn't say why. The text is set aside under "study.unread" or "group.unread" at the next save.
    - A browser that refuses IndexedDB can't keep windows apart, and the group then warns to use just one. Nor can a window that's running a version of the page from before the lock, until it's reloaded.
    - A save of the group that another window still can't see after a few seconds is taken to have been erased.
16. **Nothing is erased unless the player asks.** Only "Start over" erases the study, and it leaves the group alone. Nothing done with a group changes anyone's answers. "Start over" and "Empty the group" each ask first, and also erase what other tabs have saved, even if this one never showed it. Emptying stops every file that this window has yet to add, even before the first is in, and leaves no report. Cancelling stops nothing. Removing one player takes one click, and is final.

## What's proved

These limits apply to everything below:
- The proofs cover the rules' own code, when it runs to its end. That the buttons, keys and pointer reach that code, and that the page shows its answers, are only tested.
- They cover one tab, and don't show that a change reaches storage or stays there. Saving is only tested.
- Those about the whole page assume that Stet's runtime behaves as its model says.

**The steps**
- Every round uses each planned step three times in each direction, and no other step. A round that's read from storage or a file is checked for this as it's read. That the planned sizes are rule 6's is only tested.
- Each new round is dealt by code that draws a fresh seed from the browser. That its start and order come out fair is only tested.

**The verdict**
- A verdict rests on one to three whole rounds: all that are finished, and no others. It uses every answer but each round's first, paired with its own feather and the one before.
- Among those answers, each planned step comes up three times a round in each direction.
- An answer's *lean* is its miss, held to 30°, less the player's habit at that tilt. The *score* adds up the leans, each times the curve's height at its step. Fitting the habit, the curve's shape and rounding are only tested.
- Each of the 999 shuffles reorders the same leans, and is scored in the same way. That they're well mixed is only tested.
- An effect is claimed exactly when the real score isn't zero and no more shuffles lean as hard than rule 8 allows. Its direction is always that of the score.

**Playing**
- A recorded feather is always the next in its round. Unless it's the round's first, it falls only when the one before it has just been sealed.
- Going on after a break begins with the last feather that was answered. That a hidden tab or a reload counts as a break is only tested.
- Each turn starts from its beginning, and no slow frame can skip the feather's falling, lying, flooding or being hidden. That the page draws every frame, and counts real time, is only tested.
- Aiming, sealing and "I missed it" do nothing until 2.6 seconds into a turn.
- Sealing adds just that needle to the answers, or nothing for a practice feather or a warm-up.
- "I missed it" starts a practice feather, a warm-up or a round's first feather again. For any other, it starts a warm-up with the feather before.
- After a seal or "I missed it", the next needle starts at a fresh random tilt. That an earlier drag can't move it is only tested.
- During a turn, the feather is drawn only at its true tilt and only in the first 1.7 seconds, and the needle only from 2.6 seconds. No feather is drawn during a pause in a round. That they're drawn at all, and how they look, are only tested.

**Keeping answers**
- No step of play loses or changes an earlier answer, and only sealing adds one.
- "I missed it" leaves the study exactly as it was. However many feathers are missed, a finished round has one answer for each.
- "Start over" runs only after the player has confirmed it.
- Any other save of the study first looks for other tabs' saves, and checks that the new study has every saved answer. That the save then obeys that check is only tested.
- The page's code makes no use of the network, and only one function downloads anything. That it runs only when the player asks is only tested.

**Gathering a group**
- A group has at most 100 players. Each has a name of 1 to 30 characters and one to three whole, balanced rounds, and no round comes twice. A saved group is checked for this as it's read.
- Writing a file and reading one both keep every answer with its own feather. That the file gets all of the player's finished rounds, that a good file is accepted, and the reason for refusing a bad one are only tested.
- A player is added, replaces another, is already in or is refused exactly as rule 13 and the limit of 100 say. None of those loses or alters an answer in the list that the player is added to.
- Removing a player changes nobody who stays. That it takes out only the one who was picked is only tested.
- "Empty the group" runs only after it's been confirmed.
- Every save of the group comes after the code that waits for a turn. That the save falls within that turn, and that turns keep windows apart, are only tested.
- The code that adds, removes and empties never calls the code that saves or erases the study. That the two are stored apart, so that neither can overwrite the other, is only tested.

**Measuring a group**
- Any group of two players or more can be measured, and no smaller one. Each player counts once, and is scored and shuffled as under "The verdict", from their own answers alone.
- The group's score is the sum of the players', and so is the score of each of its 999 shuffles. Each player is shuffled by a different stream of random numbers. That the streams are unrelated is only tested.
- An effect is claimed exactly when the score isn't zero and at most 19 shuffles lean as hard, and never in a direction that no player leans.

## What's only tested

Besides what's named above:

- Fitting the habit, and the size of the pull. These use floating point. They're tested on made-up players whose pull and habit are known, and against a plain least-squares fit on generated answers.
- How often luck fools the page. For each of ten kinds of habit, eight of which the fit doesn't match, at most 5% of 2,000 made-up players with no pull may be told of one in three rounds. The same goes for 5,000 players whose misses follow a wave around the circle of tilts, for each number of crests from one to eight.
- The size of a group's pull and its count of shuffles, which are tested against one plain fit with a habit for each player, and against plain shuffles. Tests also check that names and the order of adding change no figure.
- How often luck fools a group. At most 5% may be told of a pull, of 1,000 groups each of 2, 10 and 30 players with mixed habits, and of 4,000 groups of 100 who share the worst habit that was found. That's a wave with eight crests, a little of which gets past the fit and adds up. It fooled 4.0% of 30,000 such groups, where the shuffles alone would allow 2%, so a limit much above 100 would need a better fit.
- That a group's results stay hidden until they're asked for, and take three seconds at most. A script times a full group in a real Chromium, where it took 0.6 seconds.
- That the page shows the findings of the player's own study or group, all else that's drawn and said, and the pointer and keys. Page tests play a whole round, and read back the words and the pixels of the feathers, ghosts and charts. They also try stalled frames, full or damaged storage, and tabs that miss each other's saves. A script kills a real Chromium in the middle of a round.
- That every file is accounted for, and that emptying stops them. A script holds files back in a real Chromium, takes 200 steps at random, and compares the list and the report with a plain model after each.
- That windows don't undo each other's changes. Scripts add, remove and empty in up to three real windows at once, and try a late save, a window that closes and a browser with no database.
- That pictures come back. Scripts restart a real Chromium's graphics on every screen that has a canvas, and compare each one with how it looked before.

After every event in those tests, the game's study has to be the one that's being saved, and a group's results have to be those of the players who are listed.

## The code

In site/src, rules/ has the experiment, with no vars or views, and paint/ draws on the canvases, with a pen that comes from picture.stet. play.stet holds the game's state and gathering.stet the group's, turns.stet keeps windows from changing the group at once, wording.stet puts numbers into words, and views/ has the markup.

The page uses Stet's look, dialog, tabs, icons, uploads and data table. It leaves out widgets/shortcuts, since its keys work one dial and a held key has to repeat for turning but not for sealing or for M. It leaves out widgets/tooltips, since a drop's story has to show on a touch screen too. It leaves out widgets/toasts, since a file's refusal has to stay until it's dealt with, and widgets/combobox, since a plain list of players shows each one's pull without any typing.
