import json
import ./weather { summer_days }

test "there's time for two chores a day, and either can be taken back" {
  var game = Game(1)
  for chore in [Chore.water, :thin(4), :heap(:left)] { game.do_chore(chore) }
  expect game.chores == [:water, :thin(4)] and game.garden().leaves[4].size == 0
  expect game.garden().bed.moisture == 70
  game.undo_chore()
  expect game.garden().leaves[4].size == 40 and game.garden().bed.moisture == 70
  for _ in 0..2 { game.undo_chore() }
  expect game == Game(1)
}

test "a chore that would do nothing doesn't use up the morning" {
  var game = Game(1)
  for _ in 0..2 { game.do_chore(:thin(4)) }
  expect game.chores == [:thin(4)]
}

test "yesterday's chores are kept, and can't be taken back" {
  var game = Game(1)
  game.do_chore(:heap(:left))
  game.pass_day()
  game.undo_chore()
  expect game.garden().bed.left.heap == 1 and game.garden().day == 1
}

test "a year runs from seed to seed" {
  var game = Game(1)
  for _ in 0..summer_days + 3 {
    game.do_chore(:water_sister)
    game.pass_day()
  }

  expect game.garden().day == summer_days and not game.can_do(:water)
  game.begin_harvest()
  game.sow(:vigor, 2)
  expect game.year() == 1
  while game.harvest() is none { game.call_helper() }
  kilos = game.garden().kilos()
  game.sow(:suppleness, 2)
  expect game.year() == 2 and game.earlier_years.map(harvest => harvest.kilos) == [kilos]
  expect game.garden() == Garden(Seed { vigor: 0, suppleness: 2 }, 2)
}

test "heaped soil adds to the grip" {
  var game = Game(1)
  game.do_chore(:heap(each(:left, :right)))
  game.begin_harvest()
  expect game.rope == Rope(1, 40)
}

test "no chore is done once the summer is over, or the rope is tied" {
  var game = Game(1)
  if each(false, true) {
    game.begin_harvest()
  } else {
    for _ in 0..42 { game.pass_day() }
  }

  before = copy game
  game.do_chore(each(:water, :water_sister, :shade(:left), :heap(:right), :thin(0)))
  expect game == before
}

test "a harvest's record counts the cousins too" {
  var game = Game { ..Game(1), rope: Rope(1500, 301) }
  while game.harvest() is none { game.call_helper() }
  game.sow(:vigor, 2)
  standing = Standing { score: 1500, rank: 1 }
  expect game.earlier_years == [Harvest { kilos: 1500, cracks: 0, helpers: 18, standing }]
}

type Move = chore(Chore) | undo | pass(days: u8) | harvest | call | sow(Virtue)

test "whatever is played, the game is saved and read back whole" (luck: u32, moves: List<Move>) {
  var game = Game(luck)
  for move in moves {
    match move {
      :chore(chore) => game.do_chore(chore)
      :undo => game.undo_chore()
      :pass(days) => for _ in 0..days % 16 { game.pass_day() }
      :harvest => game.begin_harvest()
      :call => game.call_helper()
      :sow(virtue) => game.sow(virtue, luck)
    }
  }

  expect json.decode<Game>(json.encode(game)) == game
}
