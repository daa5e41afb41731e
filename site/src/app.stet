import ./play
import ./views/interludes { Welcome }
import ./views/playing { Playing }
import ./views/woods { Woods }

view Page() {
  <main class="dark" on.keydown={playing.press_key(event)}>
    <Woods/>
    match play.game.scene {
      :playing(trial) => <Playing trial={trial}/>
      :resting | :reviewing(_) => <Welcome/>
    }
  </main>
}
