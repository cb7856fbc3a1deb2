// The prizes of the village show. Before there were rivals, each was won from a weight in kilos,
// and those years keep what they won.

pub table Prize | label: Str            | kilos: Int {
  thanks        | "Thanks for coming"   | 0
  commended     | "Highly commended"    | 150
  third         | "Third prize"         | 300
  second        | "Second prize"        | 450
  first         | "First prize"         | 600
  champion      | "County champion"     | 1000
  legend        | "The stuff of legend" | 1800
}

pub fn prize_by_weight(kilos: Int) -> Prize {
  Prize.all.last_where(prize => prize.kilos <= kilos) else :thanks
}

test "each prize begins at its own weight" {
  for rank, kilos in [150, 300, 450, 600, 1000, 1800] {
    expect Int(prize_by_weight(kilos - 1)) == rank and Int(prize_by_weight(kilos)) == rank + 1
  }
}
