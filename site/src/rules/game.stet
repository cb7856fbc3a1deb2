// The whole game: this year's summer and harvest, and the years before it.
import json { Json }
import ./chore { Chore, chores_a_day }
import ./garden { Garden }
import ./judging { Card, Standing }
import ./lineup { Entry, Lineup, Phase }
import ./outline { Place }
import ./prize { Prize, prize_by_weight }
import ./rival { rival_seed }
import ./rope { Kilos, Rope }
import ./seed { Seed, top_grade }
import ./sister { Virtue, offspring }
import ./weather { summer_days }

// A year that ended before there were rivals has no standing.
pub data Harvest { kilos: Kilos, cracks: Size, helpers: Size, standing: Standing? = none }
pub Harvest is Json

pub fn Harvest.prize(self) -> Prize { @standing?.prize() else prize_by_weight(@kilos) }

pub type Game {
  // The garden before today's chores, which are kept apart so that they can be taken back.
  morning: Garden,
  pub readonly chores: List<Chore>,
  // This is none until the harvest begins.
  pub readonly rope: Rope?,
  pub readonly earlier_years: List<Harvest>,
}
  claim @chores.size <= chores_a_day
  // Whatever moves are added later, only a day's passing can swell, crack or mend this turnip.
  claim every method except [pass_day, sow] {
    @morning.patches == old @morning.patches and @morning.day == old @morning.day
  }
  // Once the rope is tied, nothing changes the garden, or what the helpers are pulling against.
  claim every method except [sow] {
    if old @rope is some(before) {
      @morning == old @morning
        and @chores.size <= old @chores.size
        and @rope is some(after)
        and (after.weight, after.grip) == (before.weight, before.grip)
        and before.helpers <= after.helpers <= before.helpers + 1
    }
  }
  // The forecast is never wrong, and the almanac is only written in between summers.
  claim every method except [sow] {
    @morning.weather == old @morning.weather and @earlier_years == old @earlier_years
  }
  // A rival's summer follows from their seedling, and nothing that the player does changes that.
  claim every method except [sow] { @rivals_seedling() == old @rivals_seedling() }

pub Game is Json

pub fn Game.new(luck: u32) -> Game {
  Game { morning: Garden(Seed {}, luck), chores: [], rope: none, earlier_years: [] }
}

pub fn Game.year(self) -> Int { @earlier_years.size + 1 }

// The garden as the player sees it, with today's chores done.
pub fn Game.garden(self) -> Garden {
  claim result.patches == @morning.patches and result.day == @morning.day
  claim result.weather == @morning.weather and result.vigors() == @morning.vigors()
  claim if @chores.is_empty() { result == @morning }

  var garden = copy @morning
  for chore in @chores { garden.apply(chore) }
  garden
}

pub fn Game.is_growing(self) -> Bool {
  claim result == (@rope is none and @morning.day < summer_days)

  @rope is none and not @morning.is_over()
}

pub fn Game.chores_left(self) -> Int {
  // A parasol can always be moved, so the count promises a chore exactly when that's allowed.
  claim (result > 0) == @can_do(:shade(:left))
  claim 0 <= result <= chores_a_day

  if @is_growing() { chores_a_day - @chores.size } else { 0 }
}

pub fn Game.can_do(self, chore: Chore) -> Bool {
  @is_growing() and @chores.size < chores_a_day and @garden().has_use_for(chore)
}

pub fn Game.do_chore(edit self, chore: Chore) {
  claim @morning == old @morning and @rope == old @rope

  // A useful chore is done if the turnip is still growing and there's time for it. No other is.
  spec is_accepted =
    old @is_growing() and old @chores.size < chores_a_day and old @garden().has_use_for(chore)
  claim if is_accepted { @chores == old @chores + [chore] } else { identical(self, old self) }

  if @can_do(chore) { @chores.push(chore) }
}

pub fn Game.undo_chore(edit self) {
  claim @morning == old @morning and @rope == old @rope
  claim @chores == (old @chores)[..max(old @chores.size - 1, 0)]

  _ = @chores.pop()
}

pub fn Game.pass_day(edit self) {
  spec shown = old @garden()
  claim if not old @is_growing() { identical(self, old self) }
  claim if old @is_growing() { @morning == shown.after_day() and @chores.is_empty() }

  // The day opens just the cracks that the gauge showed, once the chores were done.
  claim if old @is_growing() {
    every place: Place {
      @garden().patches[place].is_cracked
        == (shown.patches[place].is_cracked or shown.will_split(place))
    }
  }

  if not @is_growing() { return }
  @morning = @garden().after_day()
  @chores.clear()
}

// The harvest can begin on any day.
pub fn Game.begin_harvest(edit self) {
  spec shown = old @garden()
  claim never panics
  claim @morning.patches == old @morning.patches
  claim match old @rope {
    some(_) => identical(self, old self)
    none => @rope is some(rope)
      and rope.weight == shown.kilos()
      and rope.grip == shown.grip()
      and rope.helpers == 0
      and @morning == shown
      and @chores.is_empty()
  }

  if @rope is not none { return }
  garden = @garden()
  @rope = Rope(garden.kilos(), garden.grip())
  @morning = garden
  @chores.clear()
}

pub fn Game.call_helper(edit self) {
  claim @morning == old @morning
  claim if old @rope is none { identical(self, old self) }
  claim if old @rope is some(before) {
    joined = if before.is_out() { 0 } else { 1 }
    @rope is some(after)
      and after.helpers == before.helpers + joined
      and (after.weight, after.grip) == (before.weight, before.grip)
  }

  if edit @rope is some(rope) { rope.call_helper() }
}

// What each rival began this summer with.
fn Game.rivals_seedling(self) -> Garden {
  spec grade = min(@earlier_years.size, 9)
  claim result == @morning.resown(Seed { vigor: grade, suppleness: grade })

  @morning.resown(rival_seed(@earlier_years.size))
}

fn Game.entry(self) -> Entry {
  card = Card { kilos: @rope?.weight else @morning.kilos(), cracks: @morning.cracks() }
  Entry { grower: :player, garden: @morning, card }
}

// All that may be seen of the rivals until the turnip is out.
pub fn Game.over_the_fence(self) -> Lineup {
  claim never panics
  claim result.phase == if @morning.day + 1 >= 37 { Phase.screened } else { Phase.open }
  claim result.has_rivals_after(@rivals_seedling(), min(@morning.day, 35))

  // Nobody is seen in the future.
  claim every entry in result.entries { entry.garden.day <= @morning.day }

  Lineup(@entry(), @rivals_seedling(), false)
}

// The village show, once the turnip is out.
pub fn Game.show(self) -> Lineup? {
  claim never panics
  claim (result is not none) == (@rope is some(pulled) and pulled.is_out())
  claim if result is some(show) and @rope is some(pulled) {
    show.phase == :judged
      and show.has_rivals_after(@rivals_seedling(), summer_days)
      and show.players_entry().card == Card { kilos: pulled.weight, cracks: @morning.cracks() }
  }

  rope = try @rope
  if not rope.is_out() { return none }
  Lineup(@entry(), @rivals_seedling(), true)
}

// This year's result, once the turnip is out of the ground.
pub fn Game.harvest(self) -> Harvest? {
  claim (result is not none) == (@rope is some(pulled) and pulled.is_out())
  claim if result is some(record) and @rope is some(pulled) {
    record.kilos == pulled.weight
      and record.helpers == pulled.helpers
      and record.cracks == @morning.patches.count(patch => patch.is_cracked)
  }

  claim if result is some(record) {
    record.standing is not none
      and @show() is some(show)
      and record.standing == show.players_standing()
  }

  rope = try @rope
  standing = (try @show()).players_standing()
  Harvest { kilos: rope.weight, cracks: @morning.cracks(), helpers: rope.helpers, standing }
}

pub fn Game.next_seed(self, virtue: Virtue) -> Seed {
  // Every pod that the sister ripened is a grade, until the top one.
  spec gain = result.vigor + result.suppleness - @morning.seed.vigor - @morning.seed.suppleness
  spec chosen = if virtue == :vigor { result.vigor } else { result.suppleness }
  claim gain == @morning.sister.pods() or (chosen == top_grade and gain < @morning.sister.pods())

  offspring(@morning.seed, @morning.sister.pods(), virtue)
}

// A new year can only begin once the old turnip is out.
pub fn Game.sow(edit self, virtue: Virtue, luck: u32) {
  spec parent = old @morning.seed
  claim @morning.seed.vigor >= parent.vigor and @morning.seed.suppleness >= parent.suppleness
  claim match old @harvest() {
    some(harvest) => @earlier_years == old @earlier_years + [harvest]
      and @morning.seed == old @next_seed(virtue)
      and @morning.day == 0
      and @morning == Garden(@morning.seed, luck)
      and @rope is none
      and @chores.is_empty()
    none => identical(self, old self)
  }

  harvest = @harvest() else return
  @earlier_years.push(harvest)
  @morning = Garden(@next_seed(virtue), luck)
  @chores.clear()
  @rope = none
}
