// How the page puts its numbers into words.
import ./rules/tilt { Tilt, turn_between }

pub fn tilt_name(tilt: Tilt) -> Text {
  match turn_between(0, tilt) {
    0 => "upright"
    -90 => "level"
    degrees if degrees > 0 => "{degrees}° right"
    degrees => "{-degrees}° left"
  }
}

expect tilt_name(180) == "upright" and tilt_name(90) == "level" and tilt_name(270) == "level"

expect tilt_name(30) == "30° right"
  and tilt_name(210) == "30° right"
  and tilt_name(100) == "80° left"
