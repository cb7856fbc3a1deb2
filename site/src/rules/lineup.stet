// The four turnips side by side, as the player may see them.
import ./chore { Chore }
import ./garden { Day, Garden }
import ./judging { Card, Standing, growers, standing_of }
import ./rival { Rival }
import ./weather { summer_days }

// The rivals are last seen on the morning of day 36, when this many days have passed.
pub const days_in_view = 35

pub type Grower = player | rival(Rival)

pub fn Grower.mention(self) -> Str {
  match self {
    :player => "you"
    :rival(rival) => rival.mention
  }
}

// The last chores are those of the day before. The player has none, and nor has anyone on day 1.
pub data Entry { key grower: Grower, garden: Garden, card: Card, last_chores: List<Chore>? = none }

pub type Phase = open | screened | judged

// The player comes first, and then the rivals, always in the same order.
pub type Lineup { pub readonly phase: Phase, pub readonly entries: List<Entry> }
  claim @entries.size == growers and @entries[player_at].grower == :player

const player_at = 0

pub fn Lineup.players_entry(self) -> read Entry {
  claim result.grower == :player

  @entries[player_at]
}

// Whether each rival is here with just what they'd grown from this seedling after these days.
pub spec fn Lineup.has_rivals_after(self, seedling: Garden, days: Day) -> Bool {
  seedling.day == 0 and every at, rival in Rival.all {
    entry = @entries[at + 1]
    grown = rival.grow(seedling, days)
    entry.grower == :rival(rival)
      and entry.garden == grown.garden
      and entry.last_chores == grown.diary.last()
      and entry.card.kilos == grown.garden.kilos()
      and entry.card.cracks == grown.garden.cracks()
  }
}

// The rivals all begin from the seedling.
pub fn Lineup.new(mine: Entry, seedling: Garden, is_out: Bool) -> Lineup {
  proved require mine.grower == :player and seedling.day == 0

  (phase, days) = if is_out {
    (Phase.judged, summer_days)
  } else if mine.garden.day > days_in_view {
    (Phase.screened, days_in_view)
  } else {
    (Phase.open, Int(mine.garden.day))
  }

  Lineup { phase, entries: [mine] + Rival.all.map(rival => entry_of(rival, seedling, days)) }
}

fn entry_of(rival: Rival, seedling: Garden, days: Day) -> Entry {
  proved require seedling.day == 0

  allotment = rival.grow(seedling, days)
  garden = allotment.garden
  card = Card { kilos: garden.kilos(), cracks: garden.cracks() }
  Entry { grower: :rival(rival), garden, card, last_chores: allotment.diary.last() }
}

// Nobody has a standing while the screens are up.
pub fn Lineup.standing(self, at: Int) -> Standing? {
  require 0 <= at < growers
  claim (result is none) == (@phase == :screened)
  claim result is none or result == standing_of(@entries.map(entry => entry.card), at)

  if @phase == :screened { return none }
  standing_of(@entries.map(entry => entry.card), at)
}

pub fn Lineup.players_standing(self) -> Standing? {
  claim any at in 0..growers { @entries[at].grower == :player and result == @standing(at) }

  @standing(player_at)
}

// How far the player's score is above the best rival's, which is negative if it's below.
pub fn Lineup.lead(self) -> Int? {
  spec mine = @players_entry().card.score()
  claim (result is none) == (@phase == :screened)
  claim if result is some(lead) {
    (every rival in @entries[1..] { lead <= mine - rival.card.score() })
      and (any rival in @entries[1..] { lead == mine - rival.card.score() })
  }

  if @phase == :screened { return none }
  scores = @entries.map(entry => Int(entry.card.score()))
  scores[player_at] - max(scores[1], max(scores[2], scores[3]))
}

pub fn Lineup.winners(self) -> List<Grower> {
  var winners = List<Grower>()
  for at, entry in @entries {
    if @standing(at)?.rank == 1 { winners.push(entry.grower) }
  }

  winners
}
