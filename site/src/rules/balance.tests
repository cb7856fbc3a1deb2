// Whole summers, played by gardeners of different skill, to check that skill is what pays.
import ./chore { Chore, chores_a_day }
import ./garden { Garden }
import ./outline { Place, patch_count }
import ./seed { Seed }
import ./weather { Side }

// The reactive one waters and thins. The shady one also keeps both sides shaded, and the careful
// one heaps soil instead.
type Gardener = idle | drencher | reactive | shady | careful

fn worst_place(garden: Garden) -> Place {
  places = List.filled_by(patch_count, place => place)
  places.max_by(place => if garden.patches[place].is_cracked {
    0
  } else {
    garden.strain_tonight(place)
  }) else 0
}

fn next_chore(gardener: Gardener, garden: Garden) -> Chore? {
  if gardener == :idle { return none }
  if gardener == :drencher { return :water }
  worst = worst_place(garden)
  if garden.will_split(worst) { return :thin(worst) }
  if gardener == :shady {
    for side in Side.all {
      if not garden.bed.shelter(side).is_shaded { return :shade(side) }
    }
  }

  var watered = copy garden
  watered.apply(:water)
  is_safe = watered.strain_tonight(worst_place(watered)) < 97
  if is_safe and garden.bed.wetness(garden.sky()) < 88 and watered.bed.soaking(garden.sky()) < 8 {
    return :water
  }

  if gardener == :reactive { return none }
  for side in Side.all {
    if garden.has_use_for(:heap(side)) and garden.sky() != :downpour { return :heap(side) }
  }

  if garden.sister.is_thirsty(garden.sky()) { :water_sister } else { none }
}

fn summer(gardener: Gardener, luck: u32, seed: Seed = Seed {}) -> Garden {
  var garden = Garden(seed, luck)
  while not garden.is_over() {
    for _ in 0..chores_a_day {
      if next_chore(gardener, garden) is some(chore) { garden.apply(chore) }
    }

    garden = garden.after_day()
  }

  garden
}

fn total_kilos(gardener: Gardener, seed: Seed = Seed {}) -> Int {
  List.filled_by(10, luck => summer(gardener, u32(luck), seed: seed).kilos()).sum()
}

test "care grows a far bigger turnip than neglect, or than any one trick" {
  best = total_kilos(:careful)
  expect best > 4 * total_kilos(:idle)
  for gardener in [Gardener.drencher, :reactive, :shady] {
    expect best > total_kilos(gardener) * 5 / 4
  }
}

test "neglect always cracks the turnip, and caution always saves it" (luck: u32) {
  expect summer(:idle, luck).cracks() > 0
  expect summer(:shady, luck).cracks() == 0
}

test "a better seed grows a bigger turnip" {
  expect total_kilos(:careful, seed: Seed { vigor: 3, suppleness: 3 })
    > total_kilos(:careful) * 5 / 4
}
