// How turnips are scored and placed. A place at the show is called a rank here, since a Place is
// a patch of the outline.
import json { Json }
import ./outline { patch_count }
import ./prize { Prize }
import ./rope { Kilos }

pub const growers = 4

pub type Cracks = Int where 0 <= it <= patch_count
pub type Rank = Int where 1 <= it <= growers

// What the judges note of a turnip.
pub data Card { kilos: Kilos, cracks: Cracks }

pub fn Card.score(self) -> Kilos {
  // Each crack costs a twentieth of the kilos, and it's only rounded down at the end.
  claim 20 * result <= 20 * @kilos - @cracks * @kilos < 20 * (result + 1)

  @kilos * (100 - 5 * @cracks) / 100
}

fn Card.beats(self, other: Card) -> Bool {
  @score() > other.score() or (@score() == other.score() and @cracks < other.cracks)
}

pub data Standing { score: Kilos, rank: Rank }
pub Standing is Json

// Only a turnip that beats this one pushes it down, so those that are level share the better rank.
pub fn standing_of(cards: [Card], at: Int) -> Standing {
  proved require cards.size == growers and 0 <= at < growers
  claim never panics
  claim result.score == cards[at].score()

  // It comes straight after those that score more, or as much with fewer cracks.
  claim result.rank
    == 1 + cards.count(
      other => (other.score(), -Int(other.cracks)) > (cards[at].score(), -Int(cards[at].cracks))
    )

  card = cards[at]
  Standing { score: card.score(), rank: 1 + cards.count(other => other.beats(card)) }
}

pub proof fn judging_is_fair(cards: [Card], one: Int, other: Int) {
  require cards.size == growers and 0 <= one < growers and 0 <= other < growers

  spec (first, second) = (standing_of(cards, one), standing_of(cards, other))

  // No turnip is placed below one with a lower score, or level with it.
  claim if first.score > second.score { first.rank < second.rank }
  claim (first.rank == second.rank)
    == (first.score == second.score and cards[one].cracks == cards[other].cracks)

  // Somebody wins.
  claim any at in 0..growers { standing_of(cards, at).rank == 1 }
}

pub fn Standing.prize(self) -> Prize {
  match @rank {
    1 if @score >= 1800 => :legend
    1 if @score >= 1000 => :champion
    1 => :first
    2 => :second
    3 => :third
    else => if @score >= 150 { :commended } else { :thanks }
  }
}
