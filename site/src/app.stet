import json
import widgets/dialog
import ./gathering
import ./group_lock
import ./play
import ./rules/game { Game }
import ./rules/group { Group }
import ./rules/robot
import ./rules/study { Study }
import ./views/interludes { Paused, Review, Welcome }
import ./views/naming
import ./views/playing { Playing }
import ./views/results { Results }
import ./views/roster { Roster }
import ./views/woods { Woods }

// Nobody loses their answers or their group without being asked.
claim before play.start_over() { dialog.confirm returned true }
claim before gathering.empty() { dialog.confirm returned true }

// Who may save: these five, and nobody else.
claim never uses Storage.set except [
  play.save,
  play.start_over,
  gathering.offer,
  gathering.remove,
  gathering.empty,
]

// What may be saved: a change that's been through the rules of the study or the group, or else an
// erasing that the player has confirmed.
claim before Storage.set(_, _, _) {
  Study.update called or Group.add called or Group.remove called or dialog.confirm returned true
}

// When it may be saved: after waiting for the group's lock. The study has no lock, so its two saves
// are excused. `play.save` is known by its `Study.update`, and "Start over" by the `Study.new` that
// makes the empty study which it saves.
claim before Storage.set(_, _, _) {
  group_lock.acquire called or Study.update called or Study.new called
}

// The group is changed only where it's saved, and a game is only ever made from what's saved.
claim never uses Group.add except [gathering.offer]
claim never uses Group.remove except [gathering.remove]
claim never uses Game.new except [play.saved_game]

// A tab looks for other tabs' answers each time before it saves its own.
claim before play.save() { play.catch_up called }

// Every round that's played is dealt afresh.
claim before Game.play(_, sequence, _) { play.fresh_sequence returned sequence }

// A measured or a missed feather's needle starts anywhere at all, so that it hints at no answer.
claim before Game.seal(_, needle) { Random.below(360) returned needle }
claim before Game.retry(_, needle) { Random.below(360) returned needle }

// The answers leave the browser only in the file that "Save my answers" downloads.
claim never uses network
claim never uses Files.download except [naming.download_answers]

live study = play.game.study
live is_between_rounds = @study.current is none and not @study.finished.is_empty()

view Page() {
  <main class="dark" on.keydown={playing.press_key(event)}>
    if gathering.is_open {
      <Roster/>
    } else if play.detour == :example {
      <Results study={robot.example()} is_example={true}/>
    } else if @is_between_rounds or play.detour == :earlier_rounds {
      // The key repaints the canvases if another tab changes the study.
      <Results key={json.encode(@study)} study={@study}/>
    } else {
      <Woods/>
      match play.game.scene {
        :playing(trial) => <Playing trial={trial}/>
        :reviewing(trial) => <Review trial={trial}/>
        :resting if @study.current is none => <Welcome/>
        :resting => <Paused/>
      }
    }
    <dialog.ConfirmDialog/>
  </main>
}
