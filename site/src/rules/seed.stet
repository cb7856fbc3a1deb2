// What a turnip inherits.
import json { Json }
import ./skin { Stretch }

pub const top_grade = 9

pub type Grade = Int where 0 <= it <= top_grade

pub data Seed { vigor: Grade = 0, suppleness: Grade = 0 }
pub Seed is Json

pub fn Seed.is_perfect(self) -> Bool { @vigor == top_grade and @suppleness == top_grade }

// How much sugar its leaves make, as a percentage of a common seed's.
pub fn Seed.sugar_percent(self) -> Int { 100 + 5 * @vigor }

// How far its skin stretches when it's young, or has been kept cool and moist.
pub fn Seed.best_stretch(self) -> Stretch { 1000 + 60 * @suppleness }
