// Where things stand in the garden, which is 1000 wide and 640 high.
import ../rules/plans { Plan, Source }

pub const soil = 535
pub const bulb_x = 400
pub const chest_x = 600
pub const stranger_x = 302

// Requests are the lowest row, and each arrangement stands above its sources. A place is the foot
// of a flower's head.
pub table place(plan: Plan) -> (Int, Int) {
  :coach          => (60, 424)
  :manor          => (157, 440)
  :house          => (254, 420)
  :wedding        => (352, 436)
  :portrait       => (450, 420)
  :roof           => (548, 438)
  :brother        => (646, 420)
  :shop           => (744, 440)
  :apprenticeship => (842, 422)
  :press          => (940, 438)
  :mare           => (50, 250)
  :notice         => (128, 272)
  :dancing        => (210, 246)
  :bed            => (294, 268)
  :lace           => (374, 244)
  :peace          => (456, 266)
  :thatch         => (538, 280)
  :attic          => (620, 248)
  :stall          => (700, 274)
  :reading        => (778, 246)
  :sea            => (862, 268)
  :pamphlet       => (950, 246)
  :carting        => (74, 84)
  :suitor         => (186, 68)
  :quilt          => (286, 96)
  :pupils         => (392, 72)
  :visit          => (540, 92)
  :teaching       => (748, 72)
  :stars          => (850, 98)
  :ballad         => (942, 72)
}

// The left edge and the width of the strip of garden that has the bulb and all of these flowers.
pub fn strip_around(plans: [Plan]) -> (Int, Int) {
  var left = bulb_x, right = bulb_x
  for plan in plans {
    left = min(left, place(plan).0)
    right = max(right, place(plan).0)
  }

  (left - 50, right - left + 100)
}

expect strip_around([:shop, :house]) == (204, 590)

// The SVG path from a source to the plan that it holds up.
pub fn stem_path(source: Source, plan: Plan) -> Text {
  (x, y) = place(plan)
  match source {
    :bulb => root_path(bulb_x, soil + 30, x - 2, y)
    :coins => root_path(chest_x, soil + 82, x + 2, y)
    :plan(other) | :delay(other) => {
      (from_x, from_y) = place(other)
      "M{from_x} {from_y - 14}C{from_x} {from_y - 85} {x} {y + 125} {x} {y + 45}V{y}"
    }
  }
}

// The two kinds of root run at different depths, so that neither seems to touch the other's source.
fn root_path(from_x: Int, depth: Int, x: Int, y: Int) -> Text {
  bend = x + (from_x - x).clamp(-40, 40)
  "M{from_x} {depth}H{bend}Q{x} {depth} {x} {soil}V{y}"
}

// Breaks a title into two lines, at the space nearest its middle.
pub fn two_lines(title: Str) -> (Text, Text) {
  var best = 0
  for at, byte in title.bytes {
    if byte == ' ' and (2 * at - title.size).abs() < (2 * best - title.size).abs() { best = at }
  }

  (title[..best], title[best..].trim())
}

expect two_lines("Signing on for the Indies") == ("Signing on for", "the Indies")
