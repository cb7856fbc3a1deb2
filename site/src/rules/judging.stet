// How turnips are scored and placed. A place at the show is called a rank here, since a Place is
// a patch of the outline.
import json { Json }
import ./outline { patch_count }
import ./prize { Prize }
import ./rope { Kilos }

pub const growers = 4

pub type Cracks = Int where 0 <= it <= patch_count
pub type Rank = Int where 1 <= it <= growers

// What the judges note of a turnip.
pub data Card { kilos: Kilos, cracks: Cracks }

pub fn Card.score(self) -> Kilos {
  // Each crack costs a twentieth of the kilos, and it's only rounded down at the end.
  claim 20 * result <= 20 * @kilos - @cracks * @kilos < 20 * (result + 1)

  @kilos * (100 - 5 * @cracks) / 100
}

fn Card.beats(self, other: Card) -> Bool {
  @score() > other.score() or (@score() == other.score() and @cracks < other.cracks)
}

pub data Standing { score: Kilos, rank: Rank }
pub Standing is Json

// Only a turnip that beats this one pushes it down, so those that are level share the better rank.
pub fn standing_of(cards: [Card], at: Int) -> Standing {
  proved require cards.size == growers and 0 <= at < growers

  card = cards[at]
  Standing { score: card.score(), rank: 1 + cards.count(other => other.beats(card)) }
}

pub fn Standing.prize(self) -> Prize {
  match @rank {
    1 if @score >= 1800 => :legend
    1 if @score >= 1000 => :champion
    1 => :first
    2 => :second
    3 => :third
    else => if @score >= 150 { :commended } else { :thanks }
  }
}
