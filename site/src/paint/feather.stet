// A feather that spans the unit circle. Its shaft is straight and its vanes match, so that it seems
// to lie at exactly its tilt.
import browser
import ../rules/tilt { radians }
import ./pen { Pen, mix, stroke }

const barb_count = 54
const barbs_in_clump = 9

pub table Plumage | vane: Str | sheen: Str | bar: Str  | shaft: Str {
  jay             | "#17509e" | "#3f93dd"  | "#0b1b3d" | "#10182b"
  magpie          | "#0b5a4c" | "#1f9c7d"  | "#082622" | "#0a1c19"
  cardinal        | "#8f1026" | "#cf2f3c"  | "#3d0714" | "#2b0810"
  ghost           | "#fffaf0" | "#ffffff"  | "#ffeccb" | "#ffffff"
}

// Each round has its own bird. Within a round the feathers differ only in tilt.
pub table plumage_of_round(index: Int) -> Plumage {
  0    => :jay
  1    => :magpie
  else => :cardinal
}

// `breadth` narrows the feather, as if it had rolled about its shaft.
pub fn draw(pen: Pen, degrees: Int, plumage: Plumage, breadth: F64 = 1.0) {
  pen.save()
  pen.rotate(radians(degrees))
  pen.scale(breadth, 1)
  if plumage == :ghost { pen.global_alpha = pen.global_alpha * 0.72 }
  draw_down(pen, plumage.vane)
  fill_barbs(pen, plumage.vane, _ => true)
  fill_barbs(pen, plumage.sheen, barb => barb % barbs_in_clump is 1 | 3 | 4 | 5)
  fill_barbs(pen, plumage.bar, barb => barb % barbs_in_clump >= 7)
  draw_shaft(pen, plumage.shaft)
  pen.restore()
}

fn fill_barbs(pen: Pen, color: Str, is_included: fn(Int) -> Bool) {
  pen.begin_path()
  for barb in 0..barb_count {
    if not is_included(barb) { continue }
    for side in [-1.0, 1.0] { trace_barb(pen, barb, side) }
  }

  pen.fill_style = color
  pen.fill()
  stroke(pen, "#00000024", 0.003)
}

// Barbs are counted from the base. Those in a clump lean together, which leaves notches in the
// vane.
fn trace_barb(pen: Pen, barb: Int, side: F64) {
  along = F64(barb) / F64(barb_count - 1)
  root = mix(0.62, -0.87, along)
  reach = side * 0.25 * min(0.5 + along * 2.2, 1.0).sqrt() * (1.003 - along.pow(3.0)).sqrt()
  clumping = (F64(barb % barbs_in_clump) - 4.0) * 0.008 * (1.0 - along * along)
  tip = root - mix(0.2, 0.148, along) + clumping
  pen.move_to(0, root + 0.024)
  pen.quadratic_curve_to(reach * 0.85, mix(root, tip, 0.4) + 0.02, reach, tip)
  pen.quadratic_curve_to(reach * 0.6, mix(root, tip, 0.45) - 0.02, 0, root - 0.024)
}

fn draw_down(pen: Pen, color: Str) {
  pen.begin_path()
  for wisp in 0..9 {
    root = 0.62 + F64(wisp) * 0.014
    (reach, curl) = (0.19 - F64(wisp) * 0.013, (F64(wisp) * 2.4).sin() * 0.05)
    for side in [-1.0, 1.0] {
      pen.move_to(0, root)
      pen.quadratic_curve_to(side * reach * 0.5, root - 0.08, side * reach, root - 0.05 + curl)
    }
  }

  stroke(pen, color, 0.005)
}

fn draw_shaft(pen: Pen, color: Str) {
  pen.begin_path()
  pen.move_to(0, -0.95)
  pen.quadratic_curve_to(0.03, 0.8, 0.008, 1)
  pen.line_to(-0.008, 1)
  pen.quadratic_curve_to(-0.03, 0.8, 0, -0.95)
  pen.fill_style = color
  pen.fill()
}
