// What lies over the woods while no feather is falling.
import ../play
import ../rules/sequence { feathers_in_round }
import ../rules/tilt { turn_between }
import ../rules/trial { Trial }
import ./shared { MeasureGroup, StartOver, UnsavedWarning }

pub view Welcome() {
  <h1 class="title">"Feathers in Amber"</h1>
  <div class="caption">
    <p class="prompt optional">"Can you see one feather without the last getting in the way?"</p>
    <p>
      "A feather lands, and resin hides it. Turn a needle to the tilt that you remember. "
      "After {feathers_in_round} feathers, or about three minutes, the amber clears."
    </p>
    <div class="row">
      <button class="primary" on.click={play.begin()}>"Begin"</button>
      <button on.click={play.practice()}>"Try one first"</button>
      <button class="ghost" on.click={play.take_detour(:example)}>"See an example"</button>
    </div>
  </div>
  <MeasureGroup class="ghost corner"/>
}

pub view Review(trial: Trial) {
  live miss = turn_between(trial.feather, trial.needle).abs()

  <h1 class="title">
    if @miss == 0 { "Exactly right" } else { "{@miss}° off" }
  </h1>
  <div class="caption">
    <p class="prompt">"The pale ghost is the feather as you remembered it"</p>
    <p>"From here on, the amber stays cloudy until the end. Go by your first impression."</p>
    <div class="row">
      <button class="primary" autofocus on.click={play.begin()}>"Begin"</button>
      <button on.click={play.practice()}>"Try another"</button>
    </div>
  </div>
}

pub view Paused() {
  <h1 class="title">"The resin can wait"</h1>
  <div class="caption">
    <p class="prompt">"{play.answered} of {feathers_in_round} feathers sealed"</p>
    if play.answered > 0 {
      <p>
        "The last one will fall again first, to warm you up."
        if not play.is_unsaved { " Your answer to it is already kept." }
      </p>
    }
    <UnsavedWarning/>
    <div class="row">
      <button class="primary" autofocus on.click={play.begin()}>"Continue"</button>
      if not play.game.study.finished.is_empty() {
        <button on.click={play.take_detour(:earlier_rounds)}>"Results so far"</button>
      }
      <StartOver/>
    </div>
  </div>
  <MeasureGroup class="ghost corner"/>
}
