// The game that's being played, and what the player can do to it.
import browser
import storage
import widgets/dialog
import ./flourish
import ./memory
import ./picture/tug { heave_time }
import ./press { Press }
import ./rules/chore { Chore }
import ./rules/game { Game }
import ./rules/grandma { mind_garden }
import ./rules/outline { Place }
import ./rules/reading { most_strained, places_that_are, readings_of }
import ./rules/sister { Virtue }
import ./rules/weather { summer_days }
import ./sound

const time_to_notice = 800ms

var first_game = Game(new_luck())

live saved = storage.slot(
  "turnip",
  @first_game,
  shows_notice: false,
  on.outside_change: memory.note(:garden_replaced),
)

// A first seed is saved at once, or a reload would bring other weather. A save that can't be read
// is left where it is until the player makes a move.
task keep_first_seed {
  if @saved.found is none and not @saved.is_unreadable {
    @saved.change(_ => {})
  }
}

// Whether the first seed stands in for a save that can't be read.
pub live has_lost_save = @saved.is_unreadable and @saved.found is none

// This is true from a save that fails until one succeeds.
pub live has_unsaved_changes = @saved.has_failed or sound.is_unsaved

pub live game = @saved.value
pub live garden = @game.garden()
pub live readings = readings_of(@garden)

pub live splits: List<Place> = if @game.is_growing() {
  places_that_are(@readings, :splitting)
} else {
  []
}

// The result is kept back until the last helper has finished heaving.
pub live harvest = if call_helper.running { none } else { @game.harvest() }

// The rivals' final turnips are kept back just as long.
live show = if @harvest is none { none } else { @game.show() }
pub live lineup = @show else @game.over_the_fence()

// The patch that the panel describes. It's the most strained, until the player picks another.
pub live focus: Place = memory.picked_patch else most_strained(@readings)?.place else 0

// A warning has to have been on the screen for a moment before the day can pass. Otherwise a
// hasty press could open a crack that nobody saw coming.
data Warning { year: Int, day: Int, places: List<Place> }
live warning = Warning { year: @game.year(), day: @garden.day, places: @splits }
var noticed: Warning? = none
pub live can_pass_day = @game.is_growing() and (@splits.is_empty() or @noticed == @warning)

// Timers go on running in a hidden tab and behind a dialog, where nobody can see a warning.
var is_tab_visible = Window.is_visible()
var is_covered = false

task watch_visibility {
  loop {
    await Window.wait_for(["visibilitychange"])
    @is_tab_visible = Window.is_visible()
  }
}

task watch_dialogs {
  any_dialog = "dialog[open]"
  loop {
    @is_covered = not Window.find(any_dialog, "open").is_empty()
    await Window.wait_for_match(any_dialog)
  }
}

task notice_warning {
  run while @is_tab_visible and not @is_covered
  restart on @warning

  @noticed = none
  _ = await Window.next_frame()
  await sleep(time_to_notice)
  @noticed = @warning
}

fn new_luck() -> u32 { u32(Random.below(1_000_000_000)) }

// When a click or a tap last passed a day or sowed a seed.
var morning_click_at: F64? = none

// A move is meant for the garden that's on the screen. The second half of a double click was aimed
// at the one before, so it's dropped. If another tab has played on, and this one hasn't heard yet,
// the move is dropped and the tab catches up. Returns whether it was made.
fn make_move(press: Press, move: fn(edit Game)) -> Bool {
  if press.is_second_half(@morning_click_at) { return false }
  shown = copy @game
  var next = copy @game
  move(edit next)
  sound.save_again()
  @saved.change(newest => {
    is_current = newest == shown
    if is_current { newest = copy next }
    is_current
  })
}

pub fn choose(place: Place) { memory.note(:patch_picked(place)) }

pub fn do_chore(chore: Chore, press: Press) {
  if not (@game.can_do(chore) and make_move(press, game => game.do_chore(chore))) { return }
  memory.note(match chore {
    :thin(place) => :leaf_thinned(place, not @splits.is_empty())
    else => :other_move
  })

  flourish.show_chore(chore)
}

pub fn undo_chore(press: Press) {
  // With nothing to undo it isn't a move, and mustn't replace a save that can't be read.
  if @game.chores.is_empty() { return }
  if make_move(press, game => game.undo_chore()) { memory.note(:other_move) }
}

pub fn pass_day(press: Press) { pass_time(:player, press) }

pub fn ask_grandma(press: Press) { pass_time(:grandma, press) }

type Minder = player | grandma

// The cracks that open are the ones in the warning, however many days Grandma passes.
fn pass_time(minder: Minder, press: Press) {
  if not @can_pass_day { return }
  first_day = @garden.day
  splits_tonight = copy @splits
  is_made = make_move(press, game => match minder {
    :player => game.pass_day()
    :grandma => mind_garden(edit game)
  })

  if not is_made { return }
  if press is :click(at) { @morning_click_at = at }
  days = @garden.day - first_day
  memory.note(match minder {
    :player => :night_passed(splits_tonight)
    :grandma if days == 0 => :grandma_refused
    :grandma => :grandma_stayed(days, splits_tonight)
  })

  if days == 0 { return }
  sound.play(:day)
  flourish.show_cracks(splits_tonight)
}

pub fn begin_harvest(press: Press) {
  if not make_move(press, game => game.begin_harvest()) { return }
  memory.note(:other_move)
  Window.focus("onward")
}

pub action harvest_early() {
  skip if running

  year = @game.year()
  detail = "It won't grow any more, and there's no putting it back. "
    + "Your rivals' turnips will grow for all {summer_days} days."
  is_sure = await dialog.confirm(
    "Pull it up before the summer's over?",
    detail: detail,
    accept: "Fetch the rope",
    decline: "Keep growing",
  )

  // The dialog doesn't say how it was answered, so it's taken for a click.
  if is_sure and @game.year() == year { begin_harvest(:click(window.performance.now())) }
}

pub action call_helper(press: Press) {
  skip if running

  if @game.rope is none or @game.harvest() is not none { return }
  if not make_move(press, game => game.call_helper()) { return }
  memory.note(:other_move)
  sound.play(:heave)
  await sleep(heave_time)
  if @game.harvest() is none { return }
  sound.play(:fanfare)

  // The focus alone would center the verdict, and bring a seed's button under a tapping finger.
  Window.scroll_into_view("verdict")
  Window.focus("verdict")
}

pub fn sow(virtue: Virtue, press: Press) {
  luck = new_luck()
  is_sown = make_move(press, game => game.sow(virtue, luck))
  if is_sown and press is :click(at) { @morning_click_at = at }
  memory.note(:garden_replaced)
  Window.focus("onward")
}
