// The turnip's outline is twelve patches. They're numbered from the crown, down the left side and
// up the right, and each is fed by the leaf that has the same number.
import ./weather { Side }

pub const patch_count = 12

pub type Place = Int where 0 <= it < patch_count

const part_names: List<Text> = ["neck", "shoulder", "cheek", "belly", "hip", "heel"]

pub fn side_of(place: Place) -> Side {
  if place < patch_count / 2 { :left } else { :right }
}

// How far down its side a patch is, from 0 at the neck to 5 at the heel.
pub fn depth_of(place: Place) -> Int { min(place, patch_count - 1 - place) }

pub fn neighbors_of(place: Place) -> (Place, Place) {
  claim result.0 == if place == 0 { patch_count - 1 } else { place - 1 }
  claim result.1 == if place == patch_count - 1 { 0 } else { place + 1 }

  ((place + patch_count - 1) % patch_count, (place + 1) % patch_count)
}

pub fn name_of(place: Place) -> Text { "{side_of(place).name} {part_names[depth_of(place)]}" }

expect name_of(0) == "left neck" and name_of(5) == "left heel"
expect name_of(6) == "right heel" and name_of(10) == "right shoulder"
expect neighbors_of(0) == (11, 1) and neighbors_of(11) == (10, 0)
