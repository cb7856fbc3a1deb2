import ./game { Game }
import ./prize { Prize }
import ../helpers/gardeners { idle_until, like_the_colonel, pulled_up }

// Each list has the player, Ivan, Vera and the Colonel.
fn Lineup.scores(self) -> List<Int> { @entries.map(entry => Int(entry.card.score())) }

fn Lineup.ranks(self) -> List<Int?> {
  List.filled_by(growers, at => @standing(at).map(standing => Int(standing.rank)))
}

fn Lineup.prizes(self) -> List<Prize?> { List.filled_by(growers, at => @standing(at)?.prize()) }

fn show_of(game: Game) -> Lineup { pulled_up(game).show() else panic("it's out") }

test "on day 1 all four share first place, and nobody has done a chore" {
  lineup = idle_until(1).over_the_fence()
  expect lineup.scores() == [1, 1, 1, 1] and lineup.ranks() == [1, 1, 1, 1] and lineup.lead() == 0
  expect lineup.entries.all(entry => entry.last_chores is none)
}

test "on day 29 an idle gardener is last, and can see what the rivals did yesterday" {
  lineup = idle_until(29).over_the_fence()
  expect lineup.scores() == [63, 135, 139, 253] and lineup.ranks() == [4, 3, 2, 1]
  expect lineup.lead() == -190
  expect lineup.entries[1..].map(entry => entry.last_chores) == [[], [], [:thin(11), :water]]
}

test "from day 37 the rivals are seen as on day 36, with no places or gap" {
  last_seen = idle_until(36).over_the_fence()
  expect last_seen.scores()[1..] == [200, 245, 435] and last_seen.lead() == -335
  var game = idle_until(each(37..=43))
  if each(false, true) { game.begin_harvest() }
  lineup = game.over_the_fence()
  expect lineup.entries[1..] == last_seen.entries[1..] and game.show() is none
  expect lineup.ranks() == [none, none, none, none] and lineup.lead() is none
}

test "the rivals grow all summer, whenever the player harvests" {
  (day, score) = each((1, 1), (29, 63), (43, 148))
  show = show_of(idle_until(day))
  expect show.scores() == [score, 305, 393, 671] and show.winners() == [:rival(:colonel)]
  expect show.prizes() == [:thanks, :third, :second, :first]
}

test "doing as the Colonel does shares his prize, and watering more boldly beats him" {
  level = show_of(like_the_colonel(90))
  expect level.players_entry().card.score() == 671 and level.ranks() == [1, 4, 3, 1]
  expect level.prizes() == [:first, :commended, :third, :first]
  expect level.winners() == [:player, :rival(:colonel)]
  bolder = show_of(like_the_colonel(100))
  expect bolder.players_entry().card.kilos == 737 and bolder.winners() == [:player]
}

test "the rivals' seed gains a grade each year, up to 9" {
  fourth = show_of(idle_until(1, years: List.filled(3, (1, 0, 1))))
  expect fourth.scores()[1..] == [464, 559, 1023] and fourth.prizes()[3] == :champion
  later = show_of(idle_until(1, years: List.filled(each(9, 11), (1, 0, 1))))
  expect later.scores()[1..] == [1057, 1023, 2088]
  expect later.prizes()[1..] == [:second, :third, :legend]
}

// The routine is done in turn, one chore a day.
test "nothing that the player does changes a rival" (luck: u32, routine: List<Chore>) {
  var idle = Game(luck), busy = Game(luck)
  for chore in routine {
    busy.do_chore(chore)
    idle.pass_day()
    busy.pass_day()
  }

  expect busy.over_the_fence().entries[1..] == idle.over_the_fence().entries[1..]
  expect show_of(busy).entries[1..] == show_of(Game(luck)).entries[1..]
}
