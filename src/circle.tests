import math { pi }

fn ring(degrees: Int, segments: Int) -> Circle { Circle { name: "flare", degrees, segments } }

// A 70 cm waist has a radius of 111.4 mm, so with its allowances the ring is from 101.4 to 531.4.
test "a quarter and a half of a circle skirt" {
  expect segment(ring(360, 4), 700, 400, 10, 20) == Segment { width: 766, length: 467, pitch: 625 }
  expect segment(ring(360, 2), 700, 400, 10, 20)
    == Segment { width: 1063, length: 542, pitch: 1063 }
}

expect lower_edge(ring(360, 4), 700, 400) == 3214  // That's 700 + 800 pi, rounded up.
expect lower_edge(ring(180, 4), 700, 400) == 1957
expect lower_edge(ring(360, 4), 700, 1_000_000_000) is none
expect segment(ring(1, 1), 700, 1_000_000_000, 10, 20) is none

data Point { across: F64, along: F64 }

// Walks around the cutting line of a segment, whose ring is centered on the origin.
fn cutting_line(circle: Circle, edge: Int, depth: Int, seam: Int, below: Int) -> List<Point> {
  radius = F64(edge) * 180.0 / (pi * F64(circle.degrees))
  half_angle = pi * F64(circle.degrees) / 360.0 / F64(circle.segments)
  inner = max(radius - F64(seam), 0.0)
  outer = radius + F64(depth + below)
  var points = List<Point>()
  for step in 0..=20 {
    share = F64(step) / 20.0
    for sign in [-1.0, 1.0] {
      angle = sign * share * half_angle
      for r in [inner, outer] {
        points.push(Point { across: r * angle.sin(), along: r * angle.cos() })
      }

      on_seam = inner + share * (outer - inner)
      normal = half_angle + pi / 2.0
      points.push(Point {
        across: sign * (on_seam * half_angle.sin() + F64(seam) * normal.sin()),
        along: on_seam * half_angle.cos() + F64(seam) * normal.cos(),
      })
    }
  }

  points
}

// How far the points reach in the direction (across, along).
fn reach(points: [Point], across: F64, along: F64) -> F64 {
  points.map(point => point.across * across + point.along * along).max_by(distance => distance)
    else panic("there are points")
}

type Degrees = Int where 1 <= it <= 1080
type Measure = Int where 1 <= it <= 3000

test "the box fits the cutting line closely, and nested segments don't overlap" (
  degrees: Degrees,
  spare_segments: u8,
  edge: Measure,
  depth: Measure,
  seam: u8,
  below: u8,
) {
  circle = ring(degrees, degrees.ceil_div(180) + spare_segments)
  box = segment(circle, edge, depth, seam, below) else panic("these lengths are small")
  points = cutting_line(circle, edge, depth, seam, below)
  noise = 0.000_001

  width = reach(points, 1.0, 0.0) + reach(points, -1.0, 0.0)
  length = reach(points, 0.0, 1.0) + reach(points, 0.0, -1.0)
  expect width - noise <= F64(box.width) < width + 1.0 + noise
  expect length - noise <= F64(box.length) < length + 1.0 + noise

  // The neighbor is this segment given a half turn about the center of its box, and moved across.
  // Either their boxes are apart, or a line parallel to their sides runs between them.
  middle = F64(box.length) / 2.0 - reach(points, 0.0, -1.0)
  neighbor = points.map(point => Point {
    across: F64(box.pitch) - point.across,
    along: 2.0 * middle - point.along,
  })

  lean = pi * F64(degrees) / 360.0 / F64(circle.segments)
  gap = -reach(neighbor, -lean.cos(), lean.sin()) - reach(points, lean.cos(), -lean.sin())
  expect box.pitch == box.width or gap >= -noise

  // The segment after that faces the same way as the first, and is clear of its box.
  expect box.pitch <= box.width <= 2 * box.pitch
}
