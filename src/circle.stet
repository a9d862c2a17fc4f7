// A circular tier is part of a ring, cut in equal segments. Its inner edge is as long as the edge
// that it's sewn to.
import ./units { Allowance, Length }
import ./workshop { Circle }

// The box around one segment and its allowances. The segment's center line runs along the box's
// length, from its narrow end. Laid head to tail, segments nest, and each starts `pitch` after the
// one before.
pub data Segment { width: Length, length: Length, pitch: Length }

// These return none if a length is too long to count.
fn round_up(millimeters: F64) -> Length? { Length.of(try millimeters.ceil().to_int()) }

pub fn lower_edge(circle: Circle, upper_edge: Length, depth: Length) -> Length? {
  round_up(F64(upper_edge) + F64(circle.degrees).to_radians() * F64(depth))
}

// `seam` is allowed at the top and on both sides, and `below` at the bottom.
pub fn segment(
  circle: Circle,
  upper_edge: Length,
  depth: Length,
  seam: Allowance,
  below: Allowance,
) -> Segment? {
  sweep = F64(circle.degrees).to_radians()
  radius = F64(upper_edge) / sweep
  side = F64(seam)
  inner = max(radius - side, 0.0)  // An allowance that's wider than the hole just fills it.
  outer = radius + F64(depth + below)

  // Each side leans this far from the center line, which is a right angle at most.
  lean = sweep / F64(2 * circle.segments)
  sin = lean.sin()
  cos = lean.cos().abs()  // At a right angle, rounding can leave it a hair below zero.

  // The corners are where the arcs end, moved outward at right angles to the side.
  narrow_width = 2.0 * (inner * sin + side * cos)
  full_width = 2.0 * (outer * sin + side * cos)
  length = try round_up(outer - (inner * cos - side * sin))

  // Head to tail, neighbors' sides are parallel. They can close up until those touch.
  pitch = min(narrow_width + F64(length) * sin / cos, full_width)
  Segment { width: try round_up(full_width), length, pitch: try round_up(pitch) }
}
