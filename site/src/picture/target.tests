import ./bulb { angle_of, patch_angle }
import ../rules/garden { Garden, LeafSize }
import ../rules/seed { Seed }

// These are the least and the most flesh that a garden allows.
type Flesh = Int where 1500 <= it <= 85_500

fn turnip(first: [Flesh], rest: Flesh, leaf: LeafSize) -> Motion {
  Motion {
    ..Motion(Garden(Seed {}, 1), none),
    flesh: List.filled_by(12, place => F64(first.get(place) else rest)),
    leaves: List.filled(12, F64(leaf) / 100.0),
  }
}

// A gauge runs from 6 outside its patch to 32, and overflows to 43.
fn points_on_gauge(motion: Motion, place: Place) -> List<Point> {
  [0.06, 0.28, 0.5, 0.72, 0.94].flat_map(along => [6.0, 19.0, 32.0, 43.0].map(outside => {
    motion.bulb().edge((F64(place) + along) * patch_angle, outside: outside)
  }))
}

// A tag is 60 by 24, and has round ends.
fn points_on_tag(motion: Motion, place: Place) -> List<Point> {
  middle = motion.bulb().edge(angle_of(place), outside: 66.0)
  [
    (0.0, 0.0), (-29.0, 0.0), (29.0, 0.0), (-18.0, -11.0), (18.0, -11.0), (-18.0, 11.0),
    (18.0, 11.0),
  ].map(((x, y)) => Point { x: middle.x + x, y: middle.y + y })
}

test "a click on any gauge or tag picks its patch, whatever the shape and the picked leaf" (
  first: List<Flesh>,
  rest: Flesh,
  leaf: LeafSize,
  picked: Place,
) {
  motion = turnip(first, rest, leaf)
  for place in 0..12 {
    for point in points_on_gauge(motion, place) + points_on_tag(motion, place) {
      expect target_at(motion, point, [place], picked) == :patch(place)
    }
  }
}

test "the scissors are clear of every gauge and tag, and a click on them is for their leaf" (
  first: List<Flesh>,
  rest: Flesh,
  leaf: LeafSize,
  picked: Place,
  tagged: List<Place>,
) {
  motion = turnip(first, rest, leaf)
  scissors = scissors_spot(motion, picked, tagged)
  expect target_at(motion, scissors, tagged, picked) == :leaf(picked)
  for place in 0..12 {
    tag: List<Point> = if tagged.has(place) { points_on_tag(motion, place) } else { [] }
    for point in points_on_gauge(motion, place) + tag { expect point.distance_to(scissors) > 16.5 }
  }
}
