// The game that the page is showing, and the chance that goes into it.
import random
import storage
import ./rules/game { Game }
import ./rules/sequence { Sequence }
import ./rules/study { Study }
import ./rules/tilt { Tilt, Turn, turned }
import ./rules/trial { Trial }

// Only the area `:unsent` outlasts a browser that's killed. The page used to save in `:local`, so a
// study that's there stands in until the next save.
live saved_long_ago = storage.slot("study", Study(), on.outside_change: load())
live saved = storage.slot("study", @saved_long_ago.value, area: :unsent, on.outside_change: load())

// Results that the player has asked to see in place of the woods.
pub type Detour = example | earlier_rounds

pub var game = saved_game()
pub var detour: Detour? = none

// A save that didn't follow on from what's saved would be refused without a word.
tested claim @game.study == @saved.value

pub live trial: Trial? = if @game.scene is :playing(playing) { playing } else { none }
pub live is_unsaved = @saved.has_failed
pub live answered = @game.study.current?.needles.size else 0

task keep_time {
  run while @trial is not none

  var last_frame = (await Window.next_frame()).round()
  loop {
    now = (await Window.next_frame()).round()
    @game.advance(u16((now - last_frame).to_int_clamped(0, u16.max_value())))
    last_frame = now
  }
}

// A feather that fell unwatched can't be answered, so leaving the tab pauses the game.
task pause_when_hidden {
  loop {
    await Window.wait_for(["visibilitychange"])
    if not Window.is_visible() and @trial is not none { pause() }
  }
}

// Nor can anyone answer a feather or aim a needle that isn't drawn. While a trial is still waiting
// for its feather there's nothing to miss, so it goes on in case the picture comes back in time.
pub fn pause_for_blank_stage() {
  if @trial is some(trial) and trial.beat() != :waiting { pause() }
}

fn saved_game() -> Game { Game(@saved.value) }

fn load() {
  @game = saved_game()
  @detour = none
}

// A tab that was asleep may have missed another tab's saves, so it looks before it adds to them.
fn catch_up() {
  @saved_long_ago.read_again()
  @saved.read_again()
}

fn save() {
  study = @game.study
  if study != @saved.value { @saved.change(newest => newest.update(study)) }
}

fn any_tilt() -> Tilt { Random.below(360) }

fn fresh_sequence() -> Sequence {
  // The seed is the browser's own randomness.
  claim random.new called
  claim before random.new(seed) {
    last Random.bytes returned bytes and seed == bytes.load_le64(0)
  }

  var rng = random.new(Random.bytes(8).load_le64(0))
  Sequence(edit rng)
}

pub fn begin() {
  catch_up()
  @detour = none
  @game.play(fresh_sequence(), any_tilt())
  save()
}

pub fn practice() { @game.practice(any_tilt(), any_tilt()) }

pub fn pause() { @game.pause() }

pub fn take_detour(to: Detour?) { @detour = to }

pub fn start_over() {
  @saved.set(Study())
  @saved_long_ago.set(Study())
  load()
}

pub fn aim(needle: Tilt) { @game.aim(needle) }

pub fn nudge(degrees: Turn) {
  if @trial is some(trial) { aim(turned(trial.needle, degrees)) }
}

pub fn retry() { @game.retry(any_tilt()) }

pub fn seal() {
  catch_up()
  @game.seal(any_tilt())
  save()
}
