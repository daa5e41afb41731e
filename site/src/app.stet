import json
import widgets/dialog
import ./play
import ./rules/robot
import ./views/interludes { Paused, Review, Welcome }
import ./views/playing { Playing }
import ./views/results { Results }
import ./views/woods { Woods }

// Nobody loses their answers without being asked.
claim before play.start_over() { dialog.confirm returned true }

live study = play.game.study
live is_between_rounds = @study.current is none and not @study.finished.is_empty()

view Page() {
  <main class="dark" on.keydown={playing.press_key(event)}>
    if play.detour == :example {
      <Results study={robot.example()} is_example={true}/>
    } else if @is_between_rounds or play.detour == :earlier_rounds {
      // The key repaints the canvases if another tab changes the study.
      <Results key={json.encode(@study)} study={@study}/>
    } else {
      <Woods/>
      match play.game.scene {
        :playing(trial) => <Playing trial={trial}/>
        :reviewing(trial) => <Review trial={trial}/>
        :resting if @study.current is none => <Welcome/>
        :resting => <Paused/>
      }
    }
    <dialog.ConfirmDialog/>
  </main>
}
