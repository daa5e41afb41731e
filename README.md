# Feathers in Amber

This web page is a small experiment on your own memory. A feather lands on a branch, and cloudy resin hides it. You turn a needle to the tilt that you remember, and the next one falls.

What people have just seen often tugs at what they see next. The page measures that *pull*, which is how many degrees your answers lean toward the feather before, or away from it.

## Trying it

With Stet and Node 22.15 or later, run this in the project's folder, and open http://127.0.0.1:8080.

    stet run --watch

**Start with "See an example".** It shows a made-up player's results, and says:

> When the last feather lay about 25° from the new one, it drew the needle 4.7° toward itself. Of 999 shuffled orders of the same answers, none leaned as hard.

The 4.7° is the pull. If a feather stood upright and the one before lay 25° to the right, this player would tend to answer about 4.7° to the right. Shuffling the answers breaks any tie to the feather before, so it shows what luck alone can do. No shuffle matched the real order, so the pull is unlikely to be luck. Each drop of amber holds a true feather beside its pale *ghost*, which is the answer.

**To play a round,** press "Try it yourself", and then "Begin", or "Try one first" to practice. Drag the needle or use the arrow keys, with Shift for single degrees. Space or Enter seals an answer, and Escape pauses. If you blinked, press M or "I missed it". In a very short window, you may have to scroll to the buttons. After 37 feathers the amber clears and shows your results. One round often can't tell a small pull from luck, so you can play up to three, which are measured together.

**To measure a group,** have each player choose "Save my answers" on their results, and hand you the file. Press "Measure a group", add the files, and press "Clear the group’s amber". Gather everyone first, since each further look is another chance of a fluke.

## The rules

A *trial* is one feather's go, from its fall to its answer. A player's *study* is all of their rounds.

### Playing

1. **Each feather is seen, and then hidden.** It's covered 1.7 seconds into its trial, and the needle comes 0.9 seconds later, at a random tilt. A stalled frame counts as 0.2 seconds at most. A drag ends with its trial, so it can't carry one answer into the next.
2. **A missed feather gets another go.** "I missed it" and M work only while the needle can be turned, for any feather and any number of times. M may be capital or small, does nothing with Ctrl, Alt or Meta, and counts once however long it's held. The feather falls again with the same tilt, heading and timing, and its needle starts at a fresh random tilt. Space then seals, wherever the focus was. Saying so never records, loses or changes an answer, and leaves no mark in the results or a file. A finished round has exactly one answer for each of its 37 feathers.
3. **A measured feather always follows the one before it.** So after a break or a missed feather, the last one that was answered falls again as a *warm-up*, which isn't recorded. Its heading has its own number and the next, as in "Warm-up: feather 5, then 6". The interrupted feather is then seen a second time, and is measured like any other.
   - A pause, a reload and a hidden tab are breaks. So is a trial that can't be drawn, from the moment that its feather starts to fall. A long wait never is.
   - A missed practice feather, warm-up or first feather of a round falls again at once.
4. **The line of keys is hidden** on touch screens and in windows up to 640 pixels high. The keys still work there.
5. **Pictures outlast a restart of the browser's graphics.** Each is back as it was within two seconds of the browser being able to draw, and whatever was picked stays picked. So the needle is always drawn where it's touched.

### Measuring

6. **The steps are balanced.** A round steps from feather to feather by 10°, 20°, 30°, 45°, 60° and 75°, three times in each direction, in a random order from a random start. Only whole rounds are measured, without their first feather, which has none before it.
7. **Habit is removed first.** A least-squares fit takes out a liking for upright or level, for or against the diagonals, and for the tip to point up or down, as well as a constant lean. The pull is the height of a curve that's fitted to what's left. That curve's shape is fixed, and peaks at a gap of 25°. A miss of over 30° counts as 30°, since dropping it would unbalance the steps.
8. **A pull has to beat the shuffles.** What's left of the answers is dealt out to the same steps in 999 shuffled orders. A pull is claimed only if it isn't zero and at most 19 of those lean as hard in either direction, or 14 after a second or third round. That shares a 5% allowance for flukes among the three looks.
9. **A group's players are measured apart, and their scores are added.** Each player's own habit is removed, each of the 999 shuffles keeps every answer with its player, and all measured answers weigh alike. The group's pull is judged as a first round's is. At one look, at most 5% of groups with no pull are told of one, however their habits differ. Names and the order of adding change no figure, and a full group takes three seconds at most.
10. **A group's results show only when they're asked for,** and need two players. Leaving the group hides them again, and so does any change to it, even from another tab.

### Gathering a group

11. **Answers leave the browser only in a file that the player asks for.** It has every finished round, and a name of 1 to 30 characters (Unicode code points) once trimmed. The example can't be saved.
12. **Only whole, balanced rounds count.** A file is refused, by name and with its reason, if it can't be read, has a bad name, breaks rule 6, has no rounds or more than three, repeats a round, or would add a 101st player. Those chosen with it still go in. One's own rounds are judged as a file is. Names may repeat.
13. **No round counts twice.** Rounds with the same feathers in the same order are the same round, and turning one feather end for end makes a different round. A file that has all of a listed player's rounds and answers, followed by new rounds, replaces that player, name included. An equal or earlier copy changes nothing, and is said to be already in. Any other overlap is refused.
14. **Every file is accounted for.** Batches that overlap get one report, which covers every file, and one's own rounds if they're added meanwhile. "Back" lets files go on in, and the whole report is there on returning. Only once they're all in is it cleared by adding more, removing a player or "Back". A reload drops the report and any files that were still waiting, without saying so.

### Keeping and erasing

15. **The study and the group are each kept, apart from the other.** They outlast a browser that crashes, and a reload shows one's own study, with the group still there to open. A tab follows what other tabs have saved, and never writes over it. Windows change the group one at a time, and a file at a time, so rule 13 and the limit of 100 hold across them. A player who's said to have gone in stays until they're removed or replaced or the group is emptied, unless the page warns. There are these limits:
    - If a save fails, the page goes on, and the next answer or change tries again. The pause, the results or the group's screen warns until one succeeds. If another tab saves meanwhile, this one keeps its own, stops following, and saves nothing more until it's reloaded, or starts over or empties the group.
    - If two tabs answer the same feather at once, only one of those answers is kept.
    - If a saved study or group can't be read, the page shows an empty one, and doesn't say why. The text is set aside under "study.unread" or "group.unread" at the next save.
    - A browser that refuses IndexedDB can't keep windows apart, and the group then warns to use just one. A window that's still running an older page may not wait for the others until it's reloaded.
    - A save of the group that another window still can't see after a few seconds is taken to have been erased.
16. **Nothing is erased unless the player asks.** Only "Start over" erases the study, and it leaves the group alone. Nothing done with a group changes anyone's answers. "Start over" and "Empty the group" each ask first, and also erase what other tabs have saved, even if this one never showed it. Emptying stops every file that this window has yet to add, even before the first is in, and leaves no report. Cancelling stops nothing. Removing one player takes one click, and is final.

## What's proved

The proofs cover the rules' own code, in one tab, when it runs to its end. Those about the whole page assume that Stet's runtime behaves as its model says.

**Playing**
- A recorded feather is always the next in its round. Unless it's the first, it falls only when the one before has just been sealed. Going on after a break begins with the last feather that was answered.
- Each trial starts from its beginning, and no slow frame can skip a part of it. Aiming, sealing and "I missed it" do nothing for its first 2.6 seconds.
- Sealing adds just that needle to the answers, or nothing for a practice feather or a warm-up. No other step of play adds an answer, and none loses or changes one. A finished round has one for each feather.
- "I missed it" leaves the study as it was. For a measured feather it starts a warm-up with the one before, and any other falls again. After that or a seal, the next needle starts at a fresh random tilt.
- During a trial, the feather is drawn only at its true tilt and only in the first 1.7 seconds, and the needle only from 2.6 seconds. No feather is drawn during a pause in a round.

**Measuring**
- Every round, even one from storage or a file, uses each planned step three times in each direction, and no other. Each new one is dealt by code that draws a fresh seed from the browser.
- A verdict rests on all of the one to three finished rounds, and no others. It uses every answer but each round's first, paired with its own feather and the one before, so its steps are balanced too.
- An answer's *lean* is its miss, held to 30°, less the habit at that tilt. The *score* adds up the leans, each times the curve's height at its step. Each of the 999 shuffles reorders the same leans, and is scored in the same way.
- Any group of two or more can be measured, and no smaller one. Each player counts once, is scored from their own answers alone, and is shuffled by a different stream of random numbers. The group's score is the sum of theirs, in the real order and in each shuffle.
- A pull is claimed exactly when the score isn't zero and no more shuffles lean as hard than rules 8 and 9 allow. Its direction is the score's, and for a group it's never one that no player leans.

**Gathering a group**
- A group, even one from storage, has at most 100 players. Each has a name of 1 to 30 characters and one to three whole, balanced rounds, and no round comes twice.
- Writing a file and reading one both keep every answer with its own feather.
- A player is added, replaces another, is already in or is refused exactly as rule 13 and the limit of 100 say. None of those loses or alters an answer in the list, and removing a player changes nobody who stays.
- The page's code makes no use of the network, and only one function downloads anything.

**Keeping and erasing**
- "Start over" and "Empty the group" run only after they've been confirmed.
- Any other save of the study first looks for other tabs' saves, and checks that the new study has every saved answer.
- Every save of the group comes after the code that waits for the lock between windows. The code that changes the group never calls the code that saves or erases the study.

## What's only tested

Everything else is only tested. The page has been tried only in Chromium, and only by simulated players.

- **The page itself is tested by playing it.** That covers the buttons, keys and pointer, the ending of a drag, the counting of frames and time, what counts as a break, and all that's shown and said. Tests read back words and pixels, and check after every event that the game's study is the one being saved, and that a group's results are those of the listed players. Scripts restart a real Chromium's graphics on every screen that has a canvas.
- **The figures are tested against plain models.** The habit, the curve's shape, rounding and the size of a pull are compared with a plain least-squares fit, and tried on made-up players whose pull is known. A group's count of shuffles is compared with plain shuffles. Tests also rename and reorder its players, and a script times a full group.
- **Chance is only sampled.** Tests check the sizes of the steps, that a round's start and order are fair, that shuffles are well mixed, and that players' streams are unrelated.
- **Flukes are counted.** Of made-up players with no pull, at most 5% may be told of one in three rounds. That's tried on 2,000 for each of ten kinds of habit, and 5,000 for each wave of one to eight crests around the circle of tilts. The same goes for 1,000 groups each of 2, 10 and 30 mixed players, and 4,000 groups of 100 who share the worst habit found, which is the wave of eight crests. It fooled 4.0% of 30,000 such groups, where the shuffles alone would allow 2%, so a limit much above 100 players would need a better fit.
- **Files and the report are tested.** That covers downloading only when asked, writing every finished round, accepting a good file, each reason for a refusal, and removing only the player who was picked. A script takes 200 random steps while files are going in, and compares the list and the report with a plain model.
- **Saving is only tested.** No proof shows that a change reaches storage or stays there, that a save obeys its check or falls within the lock, that the lock keeps windows apart, or that the study and the group are stored apart. Tests try full or damaged storage and tabs that miss each other's saves. Scripts kill a real Chromium, change a group in three windows at once, and try a late save, a window that closes and a browser with no database.

## The code

The page is written in Stet, whose pages are experimental.

    stet prove          # proves the claims
    stet test --scripts # runs the tests, which need Chromium and Python
    stet release        # writes the site to site/dist

In site/src, rules/ has the experiment, views/ has the markup, and paint/ draws on the canvases. play.stet holds the game's state and gathering.stet the group's, group_lock.stet keeps windows apart, and wording.stet puts figures and refusals into words. The page tests share helpers/, where each file says what belongs in it. The scripts in test/ drive a real Chromium, and each is named for its subject.

The page uses Stet's look, dialog, tabs, icons, uploads and data table. It leaves out widgets/shortcuts, since a held key has to repeat for turning but not for sealing or for M. It leaves out widgets/tooltips, since a drop's story has to show on a touch screen too. It leaves out widgets/toasts, since a refusal has to stay until it's dealt with, and widgets/combobox, since a plain list shows each player's pull without any typing.
