// The three neighbors, and how each of them gardens.
import ./chore { Chore, chores_a_day }
import ./garden { Day, Garden }
import ./reading { most_strained, readings_of }
import ./seed { Seed, top_grade }
import ./weather { Side }

// The Colonel only waters if no whole patch would then read above this.
const safe_reading = 90

// The mention is a name as it's written in the middle of a sentence.
pub table Rival | mention: Str {
  ivan          | "Ivan"
  vera          | "Vera"
  colonel       | "the Colonel"
}

pub fn rival_seed(earlier_years: Size) -> Seed {
  grade = min(earlier_years, top_grade)
  Seed { vigor: grade, suppleness: grade }
}

// What a rival would like to do next, with the dearest wish first.
fn Rival.wishes(self, garden: Garden) -> List<Chore> {
  var wishes = List<Chore>()
  match self {
    :ivan => wishes.push(:water)
    :vera => {
      for side in Side.all {
        if not garden.bed.shelter(side).is_shaded { wishes.push(:shade(side)) }
      }

      wishes.push(:water)
    }
    :colonel => {
      if most_strained(readings_of(garden)) is some(worst) and worst.alarm == :splitting {
        wishes.push(:thin(worst.place))
      }

      if is_safe_to_water(garden) { wishes.push(:water) }
      for side in Side.all { wishes.push(:heap(side)) }
    }
  }

  wishes
}

fn is_safe_to_water(garden: Garden) -> Bool {
  var watered = copy garden
  watered.apply(:water)
  readings_of(watered).all(reading => reading.alarm == :cracked or reading.percent <= safe_reading)
}

// A rival's garden on some morning, and the chores of each day before it.
pub data Allotment { garden: Garden, diary: List<List<Chore>> }

// The garden after a morning's chores, or none if the player would have been refused one of them.
spec fn after_chores(morning: Garden, chores: [Chore]) -> Garden? {
  chore = chores.last() else return morning
  var garden = try after_chores(morning, chores[..chores.size - 1])
  if chores.size > chores_a_day or not garden.has_use_for(chore) { return none }
  garden.apply(chore)
  garden
}

// What the player would grow by following a diary, or none if they couldn't follow it.
spec fn after_diary(seedling: Garden, diary: [List<Chore>]) -> Garden? {
  chores = diary.last() else return seedling
  garden = try after_chores(try after_diary(seedling, diary[..diary.size - 1]), chores)
  if garden.is_over() { none } else { garden.after_day() }
}

// Nothing about a rival is saved. Their summer follows from their seedling, so it's played afresh.
pub fn Rival.grow(self, seedling: Garden, days: Day) -> Allotment {
  proved require seedling.day == 0
  claim never panics
  claim result.garden.day == days and result.diary.size == days

  // A rival never cheats.
  claim after_diary(seedling, result.diary) == result.garden

  var garden = copy seedling, diary = List<List<Chore>>()
  for day in 0..days {
    invariant garden.day == day and diary.size == day and after_diary(seedling, diary) == garden

    diary.push(@work(edit garden))
    garden = garden.after_day()
  }

  Allotment { garden, diary }
}

// Does a morning's chores, and returns them.
fn Rival.work(self, edit garden: Garden) -> List<Chore> {
  claim after_chores(old garden, result) == garden and garden.day == old garden.day

  var chores = List<Chore>()
  for turn in 0..chores_a_day {
    invariant chores.size <= turn and garden.day == old garden.day
    invariant after_chores(old garden, chores) == garden

    chore = @wishes(garden).first_where(wish => garden.has_use_for(wish)) else continue
    garden.apply(chore)
    chores.push(chore)
  }

  chores
}
