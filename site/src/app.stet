import widgets/dialog
import ./play
import ./views/interludes { Paused, Review, Welcome }
import ./views/playing { Playing }
import ./views/woods { Woods }

// Nobody loses their answers without being asked.
claim before play.start_over() { dialog.confirm returned true }

view Page() {
  <main class="dark" on.keydown={playing.press_key(event)}>
    <Woods/>
    match play.game.scene {
      :playing(trial) => <Playing trial={trial}/>
      :reviewing(trial) => <Review trial={trial}/>
      :resting => if play.game.study.current is none {
        <Welcome/>
      } else {
        <Paused/>
      }
    }
    <dialog.ConfirmDialog/>
  </main>
}
