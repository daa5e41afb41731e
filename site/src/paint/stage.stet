// Everything that moves in front of the forest.
import browser
import math { pi, tau }
import ../rules/game { Game }
import ../rules/sequence { feathers_in_round }
import ../rules/trial { Trial }
import ./amber
import ./feather { Plumage }
import ./needle
import ./pen { Disc, Pen, eased, fill_disc, mix, stroke, within }
import ./specimen

// A feather's share of the width of its drop.
const feather_size = 0.86

pub data Stage { width: F64, height: F64 }

// style.css places the dial over this same disc.
pub fn Stage.knot(self) -> Disc {
  Disc { x: @width / 2.0, y: @height * 0.43, radius: max(min(@width * 0.37, @height * 0.21), 1.0) }
}

// Where a sealed drop hangs on the string along the bottom.
fn Stage.bead(self, index: Int) -> Disc {
  along = F64(index) / F64(feathers_in_round - 1) * 2.0 - 1.0
  half_span = min(@width * 0.45, @height * 0.62)
  radius = max(half_span / F64(feathers_in_round) * 0.92, 1.0)
  y = @height * 0.965 - along * along * half_span * 0.13
  Disc { x: @width / 2.0 + along * half_span, y, radius }
}

pub fn Stage.draw(self, pen: Pen, game: Game, seconds: F64) {
  // During a trial, no feather is drawn at any tilt but its own, or once the resin has covered it.
  // The needle comes 900 ms after that.
  claim before feather.draw(_, degrees) {
    if game.scene is :playing(trial) { degrees == trial.feather and trial.elapsed_ms < 1700 }
  }

  // Nor does a pause give one away.
  claim if game.scene == :resting and game.study.current is not none { feather.draw never called }

  claim before needle.draw(_, tilt) {
    game.scene is :playing(trial) and tilt == trial.needle and trial.elapsed_ms >= 2600
  }

  pen.clear_rect(0, 0, @width, @height)
  sealed = game.study.current?.needles.size else 0
  match game.scene {
    :resting if game.study.current is not none => {
      @draw_string(pen, sealed, 1.0)
      within(pen, @knot(), () => draw_flood(pen, 1.0, seconds))
    }
    :resting => within(pen, @knot(), () => draw_keepsake(pen))
    :reviewing(trial) => {
      within(pen, @knot(), () => specimen.draw_close_up(pen, trial.feather, trial.needle, :jay))
    }
    :playing(trial) => {
      flight = if trial.follows is none { 1.0 } else { eased(trial.progress(:waiting)) }
      if trial.purpose != :practice { @draw_string(pen, sealed, flight) }
      plumage = feather.plumage_of_round(game.study.finished.size)
      within(pen, @knot(), () => draw_trial(pen, trial, plumage, seconds))
    }
  }
}

// `flight` is how far the newest drop has flown from the knot to its place, from 0 to 1.
fn Stage.draw_string(self, pen: Pen, sealed: Int, flight: F64) {
  pen.begin_path()
  for index in -1..=feathers_in_round { pen.line_to(@bead(index).x, @bead(index).y) }
  stroke(pen, "#5a4a30", 1.0)
  for index in sealed..feathers_in_round {
    fill_disc(pen, Disc { ..@bead(index), radius: 2.0 }, "#7a6540")
  }

  for index in 0..sealed {
    flown = if index == sealed - 1 { flight } else { 1.0 }
    within(pen, @knot().toward(@bead(index), flown), () => {
      amber.draw_cloudy(pen)
      amber.draw_gloss(pen)
    })
  }
}

fn draw_keepsake(pen: Pen) {
  amber.draw_clear(pen)
  within(pen, Disc { radius: feather_size }, () => {
    feather.draw(pen, 12, :ghost)
    feather.draw(pen, 32, :jay)
  })

  amber.draw_bubbles(pen)
  amber.draw_gloss(pen)
}

fn draw_trial(pen: Pen, trial: Trial, plumage: Plumage, seconds: F64) {
  beat = trial.beat()
  if beat is :falling | :lying | :flooding { draw_falling_feather(pen, trial, plumage) }
  if beat is :flooding | :hidden | :aiming { draw_flood(pen, trial.progress(:flooding), seconds) }
  if beat == :aiming { needle.draw(pen, trial.needle, trial.progress(:aiming)) }
}

// The feather sways and rolls as it falls, but never turns, since any other tilt would tug too.
fn draw_falling_feather(pen: Pen, trial: Trial, plumage: Plumage) {
  left = 1.0 - trial.progress(:falling)
  x = (left * pi * 1.5).sin() * left * 0.7
  within(pen, Disc { x, y: -2.0 * left * left, radius: feather_size }, () => {
    pen.global_alpha = min((1.0 - left) * 3.0, 1.0)
    feather.draw(pen, trial.feather, plumage, breadth: mix(1.0, 0.35, (left * pi).sin()))
  })
}

// The resin wells up from the middle of the knot.
fn draw_flood(pen: Pen, spread: F64, seconds: F64) {
  pen.save()
  pen.begin_path()
  for i in 0..90 {
    angle = tau * F64(i) / 90.0
    reach = 1.01 * eased(spread) * (1.0 + (1.0 - spread) * 0.14 * (angle * 7.0).sin())
    pen.line_to(reach * angle.cos(), reach * angle.sin())
  }

  pen.clip()
  amber.draw_cloudy(pen)
  amber.draw_clouds(pen, seconds)
  amber.draw_bubbles(pen)
  amber.draw_gloss(pen)
  pen.restore()
}
