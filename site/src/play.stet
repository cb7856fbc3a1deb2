// The game that's being played, and what the player can do to it.
import browser
import widgets/dialog
import ./advice { News, Stay, stay_of }
import ./flourish
import ./memory
import ./pause { Warning, pause_for }
import ./picture/tug { heave_time }
import ./press { Press, guard_new_morning, is_second_half }
import ./rules/chore { Chore }
import ./rules/game { Game }
import ./rules/grandma { mind_garden }
import ./rules/outline { Place }
import ./rules/reading { most_strained, places_that_are, readings_of }
import ./rules/sister { Virtue }
import ./rules/weather { summer_days }
import ./save
import ./sound

pub live game = save.game
pub live garden = @game.garden()
pub live readings = readings_of(@garden)

pub live splits: List<Place> = if @game.is_growing() {
  places_that_are(@readings, :splitting)
} else {
  []
}

live pause = pause_for(Warning { year: @game.year(), day: @garden.day, places: @splits })
pub live can_pass_day = @game.is_growing() and @pause.is_over

// The result is kept back until the last helper has finished heaving.
pub live harvest = if call_helper.running { none } else { @game.harvest() }

// The rivals' final turnips are kept back just as long.
live show = if @harvest is none { none } else { @game.show() }
pub live lineup = @show else @game.over_the_fence()

// The patch that the panel describes. It's the most strained, until the player picks another.
pub live focus: Place = memory.picked_patch else most_strained(@readings)?.place else 0

// Every move goes through here. Returns whether it was made.
fn make_move(press: Press, move: fn(edit Game)) -> Bool {
  not is_second_half(press) and save.apply(move)
}

pub fn choose(place: Place) { memory.note(:patch_picked(place)) }

pub fn do_chore(chore: Chore, press: Press) {
  if not (@game.can_do(chore) and make_move(press, game => game.do_chore(chore))) { return }
  memory.note(match chore {
    :thin(place) => :leaf_thinned(place, not @splits.is_empty())
    else => :other_move
  })

  flourish.show_chore(chore)
}

pub fn undo_chore(press: Press) {
  // With nothing to undo it isn't a move, and mustn't replace a save that can't be read.
  if @game.chores.is_empty() { return }
  if make_move(press, game => game.undo_chore()) { memory.note(:other_move) }
}

pub fn pass_day(press: Press) { pass_time(:player, press) }

pub fn ask_grandma(press: Press) { pass_time(:grandma, press) }

type Minder = player | grandma

// The cracks that open are the ones in the warning, however many days Grandma passes.
fn pass_time(minder: Minder, press: Press) {
  if not @can_pass_day { return }
  first_day = @garden.day
  splits_tonight = copy @splits
  is_made = make_move(press, game => match minder {
    :player => game.pass_day()
    :grandma => mind_garden(edit game)
  })

  if not is_made { return }
  guard_new_morning(press)
  stay: Stay = if minder == :grandma { stay_of(@garden.day - first_day) } else { :not_asked }
  if stay == :refused {
    memory.note(:grandma_refused)
    return
  }

  memory.note(:time_passed(News { stay, cracks: splits_tonight }))
  sound.play(:day)
  flourish.show_cracks(splits_tonight)
}

pub fn begin_harvest(press: Press) {
  if not make_move(press, game => game.begin_harvest()) { return }
  memory.note(:other_move)
  Window.focus("onward")
}

pub action harvest_early() {
  skip if running

  year = @game.year()
  detail = "It won't grow any more, and there's no putting it back. "
    + "Your rivals' turnips will grow for all {summer_days} days."
  is_sure = await dialog.confirm(
    "Pull it up before the summer's over?",
    detail: detail,
    accept: "Fetch the rope",
    decline: "Keep growing",
  )

  // The dialog doesn't say how it was answered, so it's taken for a click.
  if is_sure and @game.year() == year { begin_harvest(:click(window.performance.now())) }
}

pub action call_helper(press: Press) {
  skip if running

  if @game.rope is none or @game.harvest() is not none { return }
  if not make_move(press, game => game.call_helper()) { return }
  memory.note(:other_move)
  sound.play(:heave)
  await sleep(heave_time)
  if @game.harvest() is none { return }
  sound.play(:fanfare)

  // The focus alone would center the verdict, and bring a seed's button under a tapping finger.
  Window.scroll_into_view("verdict")
  Window.focus("verdict")
}

pub fn sow(virtue: Virtue, press: Press) {
  luck = save.new_luck()
  if make_move(press, game => game.sow(virtue, luck)) {
    guard_new_morning(press)
    memory.note(:garden_replaced)
  }

  Window.focus("onward")
}
