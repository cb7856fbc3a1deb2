// The dialog that has all four turnips: a look over the fence, and then the village show.
import browser
import icons { Icon }
import widgets/dialog
import ./picture/row { draw_row }
import ./play
import ./rules/chore { Chore, chores_a_day }
import ./rules/judging { Standing }
import ./rules/lineup { Entry, Lineup, Phase, days_in_view }
import ./rules/outline { name_of }
import ./stage { sharpen }
import ./words { capitalized, who_won }

pub view Fence(on.close) {
  live phase = play.lineup.phase
  live title = if @phase == :judged { "The village show" } else { "Over the fence" }

  <dialog.Dialog class="book lineup" aria-label={@title} on.close={on.close()}>
    <hgroup>
      <h2 tabindex="-1" autofocus>{@title}</h2>
      <p>{caption_of(play.lineup)}</p>
    </hgroup>
    <Row/>
    <ul class="entries">
      for at, entry in play.lineup.entries {
        <EntryCard entry={entry} standing={play.lineup.standing(at)} phase={@phase}/>
      }
    </ul>
    <footer><button class="primary" on.click={on.close()}>"Back to the garden"</button></footer>
  </dialog.Dialog>
}

fn caption_of(lineup: Lineup) -> Text {
  match lineup.phase {
    :open => "The morning of day {lineup.players_entry().garden.day + 1}"
    :screened => "Your rivals are behind screens, and were last seen on day {days_in_view + 1}."
    :judged => who_won(lineup.winners())
  }
}

// The picture is still, so it's only painted when the turnips or the window change.
view Row() {
  task paint {
    restart on play.lineup

    loop {
      await next_draw()
      canvas = document.element("canvas#row")
      pen = canvas.get_context("2d") else return
      (width, height) = sharpen(canvas)
      draw_row(pen, width, height, play.lineup)
      await Window.wait_for(["resize"])
    }
  }

  <canvas
    id="row"
    role="img"
    aria-label="The four turnips at one scale, with their growers"
  ></canvas>
}

view EntryCard(entry: Entry, standing: Standing?, phase: Phase) {
  <li class.mine={entry.grower == :player}>
    <h3>{capitalized(entry.grower.mention())}</h3>
    <dl>
      if standing is some(placed) {
        <div><dt>"Place"</dt><dd>{placed.rank}</dd></div>
      } else if entry.grower == :player {
        <div><dt>"As of"</dt><dd>"today"</dd></div>
      } else {
        <div><dt>"On"</dt><dd>"day {entry.garden.day + 1}"</dd></div>
      }
      <div><dt>"Kilos"</dt><dd>{entry.card.kilos.with_commas()}</dd></div>
      <div><dt>"Cracks"</dt><dd>{entry.card.cracks}</dd></div>
      <div><dt>"Score"</dt><dd>{entry.card.score().with_commas()}</dd></div>
    </dl>
    if phase == :judged and standing is some(placed) {
      prize = placed.prize()
      <div class="award">
        <div class="rosette prize-{prize.name}"><Icon name={icons.award}/></div>
        <strong>{prize.label}</strong>
      </div>
    } else if entry.last_chores is some(chores) {
      when = if phase == :screened { "Day {entry.garden.day}" } else { "Yesterday" }
      <p><strong>"{when}: "</strong>{account_of(chores)}</p>
    }
  </li>
}

// A rival who rests once has nothing left to do that day, so a rest always comes last.
fn account_of(chores: [Chore]) -> Text {
  var deeds = chores.map(deed_of)
  if deeds.size < chores_a_day { deeds.push("rested") }
  deeds.join(", then ")
}

// No rival takes a parasol down.
fn deed_of(chore: Chore) -> Text {
  match chore {
    :water => "watered"
    :water_sister => "watered the sister"
    :shade(side) => "put up the {side.name} parasol"
    :heap(side) => "heaped {side.name}"
    :thin(place) => "thinned the {name_of(place)}'s leaf"
  }
}

expect account_of([:heap(:right)]) == "heaped right, then rested"
