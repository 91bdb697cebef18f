import math { tau }
import ./drawings { rectangle, rectangular_hole }

fn is_near(angles: [F64], wanted: F64) -> Bool { (angles[0] - wanted).abs() < 0.000_001 }

test "a rim may be all on a piece or all off it, even if corners graze it" {
  // The right corners are 500 from the center.
  (center, radius) = (Point { x: 0, y: 0 }, each(500, 501, 800))
  expect is_near(covered([rectangle(0, -300, 400, 300)], [center], radius), 0.0)

  panel: List<List<Point>> = [rectangle(-900, -900, 900, 900), rectangular_hole(0, -300, 400, 300)]
  expect is_near(covered(panel, [center], radius), tau)
}

test "a small circle is measured truly on the longest side" {
  far = 100_000_000_000
  half_plane = drawings.outline([(-far, -far + 7), (far, far - 7), (-far, far)])
  expect is_near(covered([half_plane], [Point { x: 0, y: 0 }], 5), tau / 2.0)
}
