// What lies over the woods while no feather is falling.
import ../play
import ../rules/sequence { feathers_in_round }

pub view Welcome() {
  <h1 class="title">"Feathers in Amber"</h1>
  <div class="caption">
    <p class="prompt">"Can you see one feather without the last getting in the way?"</p>
    <p>
      "A feather lands, and resin hides it. Turn a needle to the tilt that you remember. "
      "After {feathers_in_round} feathers, or about three minutes, the amber clears."
    </p>
    <div class="row">
      <button class="primary" on.click={play.begin()}>"Begin"</button>
    </div>
  </div>
}
