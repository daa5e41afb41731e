// The controls that lie over the woods while feathers fall.
import icons { Icon }
import math { pi }
import ../play
import ../rules/sequence { feathers_in_round }
import ../rules/tilt { Tilt, turn_between }
import ../rules/trial { Trial }
import ../wording

pub view Playing(trial: Trial) {
  live is_aiming = trial.beat() == :aiming

  <header class="bar">
    <h1>
      match trial.purpose {
        :practice => "A practice feather"
        :warm_up => "Warm-up: feather {play.answered}, then {play.answered + 1}"
        :recorded => "Feather {play.answered + 1} of {feathers_in_round}"
      }
    </h1>
    <button class="ghost" on.click={play.pause()}>
      if trial.purpose == :practice { "Back" } else { <Icon name={icons.pause}/> "Pause" }
    </button>
  </header>
  <Dial needle={trial.needle} is_aiming={@is_aiming}/>
  <div class="caption">
    <p class="prompt" role="status">
      if @is_aiming { "Turn the needle to the feather’s tilt" } else { "Watch the feather" }
    </p>
    <div class="row choices">
      <button
        class="primary"
        disabled={not @is_aiming}
        on.click={
          play.seal()
          Window.focus("dial")
        }
      >
        "Seal it"
      </button>
      <button disabled={not @is_aiming} on.click={retry_and_focus_dial()}>"I missed it"</button>
    </div>
    <p class="keys">
      "Drag, or turn with " <kbd>"←"</kbd> " " <kbd>"→"</kbd> " (" <kbd>"Shift"</kbd> " for fine). "
      <kbd>"Space"</kbd> " seals. Press " <kbd>"M"</kbd> " if you missed it."
    </p>
  </div>
}

// Space has to seal afterward, so the focus can't stay on a button.
fn retry_and_focus_dial() {
  play.retry()
  Window.focus("dial")
}

view Dial(needle: Tilt, is_aiming: Bool) {
  // The pointer that holds the needle. A second finger is ignored.
  var holder: Int? = none

  fn let_go(event: PointerEvent) {
    if @holder == event.id { @holder = none }
  }

  // A drag that outlasted its trial would snap the next needle to the last answer, like a pull.
  task let_go_between_trials {
    run while not is_aiming

    @holder = none
  }

  <div
    id="dial"
    role="slider"
    tabindex="0"
    autofocus
    aria-label="Needle"
    aria-valuemin="-90"
    aria-valuemax="89"
    aria-valuenow={turn_between(0, needle)}
    aria-valuetext={wording.tilt_name(needle)}
    aria-disabled={not is_aiming}
    on.pointerdown={
      if event.button != 0 or (@holder else event.id) != event.id { return }
      @holder = event.id
      aim_at(event)
    }
    on.pointermove={if @holder == event.id { aim_at(event) }}
    on.pointerup={let_go(event)}
    on.pointercancel={let_go(event)}
  ></div>
}

fn aim_at(event: PointerEvent) {
  (right, up) = (event.x - event.width / 2.0, event.height / 2.0 - event.y)

  // At the pivot, the slightest tremor would spin the needle.
  if right.hypot(up) < 10.0 { return }
  play.aim((right.atan2(up) * 180.0 / pi).round().to_int_clamped(-180, 180).floor_mod(360))
}

pub fn press_key(event: KeyEvent) {
  // A held key would otherwise seal the next feather too, or press whichever button comes next.
  if event.repeat and event.key is " " | "Enter" {
    event.prevent_default()
    return
  }

  if play.trial is none or event.ctrl or event.alt or event.meta { return }
  stride = if event.shift { 1 } else { 3 }
  match event.key {
    "ArrowRight" | "ArrowUp" => play.nudge(stride)
    "ArrowLeft" | "ArrowDown" => play.nudge(-stride)
    " " | "Enter" if not is_on_button() => play.seal()
    "m" | "M" if play.game.is_aiming() and not event.repeat => retry_and_focus_dial()
    "Escape" => play.pause()
    else => return
  }

  event.prevent_default()
}

fn is_on_button() -> Bool { not Window.find("button:focus", "").is_empty() }
