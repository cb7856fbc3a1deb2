import icons { Icon }
import widgets/dialog
import ./almanac { Almanac }
import ./forecast { Forecast }
import ./help { Help }
import ./keys
import ./panel/harvest { HarvestPanel }
import ./panel/summer { SummerPanel }
import ./play
import ./rules/game { Game }
import ./rules/rival { Rival }
import ./rules/weather { summer_days }
import ./save
import ./sound
import ./speech { Speech }
import ./stage { Stage }

with sound.Speaker = sound.WebAudio {}

// No button or key can pass a day without going through the pause for a warning.
claim never uses Game.pass_day except [play.pass_time]

// The page only learns of the rivals through these, which keep their future back.
claim never uses Rival.grow except [Game.over_the_fence, Game.show]

view Page() {
  live day = if play.game.is_growing() {
    "Day {play.garden.day + 1} of {summer_days}"
  } else {
    "Harvest day"
  }

  <main class="game" class.summer={play.game.rope is none} on.keydown={keys.press(event)}>
    <header class="masthead">
      <hgroup>
        <h1>"The Enormous Turnip"</h1>
        <p>"Year {play.game.year()} · " <span class="date">{@day}</span></p>
      </hgroup>
      if play.game.is_growing() { <Forecast/> }
    </header>
    <div class="picture">
      if save.has_unsaved_changes {
        <p class="save-notice unsaved" role="alert">
          "Your changes couldn't be saved on this device."
        </p>
      }
      if save.has_lost_save { <LostSave/> }
      <Stage/>
    </div>
    <Speech/>
    <aside class="panel">
      if play.game.rope is some(rope) { <HarvestPanel rope={rope}/> } else { <SummerPanel/> }
      <Extras/>
    </aside>
    <dialog.ConfirmDialog/>
  </main>
}

view LostSave() {
  // A reload puts the scroll back as it was, which may have the notice out of sight.
  task come_into_view {
    _ = await Window.next_frame()
    Window.scroll("html", 0, 0)
  }

  <p class="save-notice" role="alert">
    "Your saved garden couldn't be read, so this is a new seed. "
    "Your first move will set the old save aside."
  </p>
}

type Book = help | almanac

view Extras() {
  var open: Book? = none

  <footer>
    <button class="ghost small" on.click={@open = :help}>"How to play"</button>
    <button class="ghost small" on.click={@open = :almanac}>"Almanac"</button>
    if play.game.is_growing() {
      <button class="ghost small" on.click={play.harvest_early()}>"Harvest early"</button>
    }
    <button
      class="ghost small icon"
      aria-label="Sound"
      aria-pressed={sound.is_on}
      on.click={sound.toggle()}
    >
      <Icon name={if sound.is_on { icons.volume_2 } else { icons.volume_x }}/>
    </button>
  </footer>
  if @open == :help { <Help on.close={@open = none}/> }
  if @open == :almanac { <Almanac on.close={@open = none}/> }
}
