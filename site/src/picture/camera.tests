import ./bulb { angle_of, patch_angle }
import ../rules/garden { Garden }
import ../rules/seed { Seed }

// These are the least and the most flesh that a garden allows.
type Flesh = Int where 1500 <= it <= 85_500

test "every gauge and tag is in view, whatever the turnip's shape" (
  rest: Flesh,
  first: List<Flesh>,
) {
  expect_ring_in_view(first, rest)
}

test "the ring is in view where it bulges most between two patches' middles" {
  expect_ring_in_view([1500, 81_289, 11_463], 1500)
}

fn expect_ring_in_view(first: [Flesh], rest: Flesh) {
  flesh = List.filled_by(12, place => F64(first.get(place) else rest))
  motion = Motion { ..Motion(Garden(Seed {}, 1), none), flesh }
  (width, height) = each((850.0, 630.0), (320.0, 400.0), (630.0, 220.0), (244.0, 268.0))
  frame = Camera(width, height, motion).frame()
  for place in 0..12 {
    // A tag is 60 by 24.
    expect has_room(frame, motion.bulb().edge(angle_of(place), outside: 66.0), 30.0, 12.0)
    for along in [0.06, 0.28, 0.5, 0.72, 0.94] {
      limit = motion.bulb().edge((F64(place) + along) * patch_angle, outside: 32.0)
      expect has_room(frame, limit, 0.0, 0.0)
    }
  }
}

fn has_room(frame: Frame, point: Point, across: F64, down: F64) -> Bool {
  frame.left + across <= point.x <= frame.right - across
    and frame.top + down <= point.y <= frame.bottom - down
}
