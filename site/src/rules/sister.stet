// The smaller plant beside the turnip. She's left to flower, and gives next year's seed.
import json { Json }
import ./bed { Moisture, dry_below }
import ./seed { Seed, top_grade }
import ./weather { Sky }

pub const ripeness_per_pod = 30
pub const most_pods = 3
pub const ripest = ripeness_per_pod * most_pods

pub type Ripeness = Int where 0 <= it <= ripest
pub type Pods = Int where 0 <= it <= most_pods

pub data Sister { moisture: Moisture = 55, ripeness: Ripeness = 0 }
pub Sister is Json

// How wet her soil gets today, once any rain has fallen.
pub fn Sister.wetness(self, sky: Sky) -> Moisture { min(@moisture + sky.rain, 100) }

pub fn Sister.is_thirsty(self, sky: Sky) -> Bool { @wetness(sky) < dry_below + 10 }

pub fn Sister.pods(self) -> Pods { @ripeness / ripeness_per_pod }

pub fn Sister.watered(self) -> Sister { Sister { ..self, moisture: min(@moisture + 35, 100) } }

// A leaf that's thinned from the turnip is dug in round her.
pub fn Sister.mulched(self) -> Sister { Sister { ..self, ripeness: min(@ripeness + 1, ripest) } }

// She only ripens on a day when she isn't thirsty.
pub fn Sister.after_day(self, sky: Sky) -> Sister {
  Sister {
    moisture: max(@wetness(sky) - sky.drying - 3, 0),
    ripeness: if @is_thirsty(sky) { @ripeness } else { min(@ripeness + 2, ripest) },
  }
}

pub type Virtue = vigor | suppleness

// Each ripe pod makes next year's seed one grade better, in the virtue that the gardener selects.
pub fn offspring(parent: Seed, pods: Pods, virtue: Virtue) -> Seed {
  // A seed is never worse than its parent, and never better by more than the pods.
  claim result.vigor >= parent.vigor and result.suppleness >= parent.suppleness
  claim result.vigor + result.suppleness <= parent.vigor + parent.suppleness + pods

  // No pod is wasted, unless the chosen virtue has reached the top grade.
  claim match virtue {
    :vigor => result.vigor == parent.vigor + pods or result.vigor == top_grade
    :suppleness => result.suppleness == parent.suppleness + pods or result.suppleness == top_grade
  }

  match virtue {
    :vigor => Seed { ..parent, vigor: min(parent.vigor + pods, top_grade) }
    :suppleness => Seed { ..parent, suppleness: min(parent.suppleness + pods, top_grade) }
  }
}
