fn ranks(figures: [(Kilos, Cracks)]) -> List<Int> {
  cards = figures.map(((kilos, cracks)) => Card { kilos, cracks })
  List.filled_by(growers, at => Int(standing_of(cards, at).rank))
}

test "each crack costs 5% of the kilos, and the score is rounded down once" {
  for (kilos, cracks, score) in [
    (90, 6, 63), (212, 6, 148), (437, 6, 305), (19, 12, 7), (1, 1, 0),
  ] {
    expect Card { kilos, cracks }.score() == score
  }
}

test "places go by score, and then by fewer cracks" {
  expect ranks([(212, 6), (437, 6), (393, 0), (671, 0)]) == [4, 3, 2, 1]
  expect ranks([(305, 0), (437, 6), (393, 0), (671, 0)]) == [3, 4, 2, 1]
  expect ranks([(304, 0), (437, 6), (393, 0), (671, 0)]) == [4, 3, 2, 1]
}

test "turnips that are level share the better place, and leave the next ones empty" {
  expect ranks([(1, 0), (1, 0), (1, 0), (1, 0)]) == [1, 1, 1, 1]
  expect ranks([(671, 0), (437, 6), (393, 0), (671, 0)]) == [1, 4, 3, 1]

  // The kilos don't break a tie.
  expect ranks([(436, 6), (437, 6), (393, 0), (671, 0)]) == [3, 3, 2, 1]
}

test "each prize begins at its own place and score" {
  prizes = [0, 149, 150, 999, 1000, 1799, 1800].map(
    score => List.filled_by(growers, above => Standing { score, rank: above + 1 }.prize())
  )

  expect prizes.map(row => row[0])
    == [:first, :first, :first, :first, :champion, :champion, :legend]
  expect prizes.all(row => row[1] == :second and row[2] == :third)
  expect prizes.map(row => row[3]) == [Prize.thanks, :thanks] + List.filled(5, Prize.commended)
}
