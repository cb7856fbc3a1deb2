// The buttons for the morning's chores.
import icons { Drawing, Icon }
import ../play
import ../press { press_of }
import ../rules/bed { highest_heap }
import ../rules/chore { Chore }
import ../rules/garden { Garden }
import ../rules/sister { most_pods }
import ../rules/weather { Side }

pub view ChoreCard() {
  <section class="leaflet morning" aria-label="Chores">
    <h2>
      "Chores"
      <small class="chores-left">"{play.game.chores_left()} left today"</small>
      <button
        class="ghost small"
        disabled={play.game.chores.is_empty()}
        on.click={play.undo_chore(press_of(event))}
      >
        <Icon name={icons.undo_2}/>"Undo"
      </button>
    </h2>
    <div class="chores">
      <ChoreButton
        chore={:water_sister}
        icon={icons.flower_2}
        label="Water sister"
        note={sister_note(play.garden)}
      />
      <ChoreButton
        chore={:water}
        icon={icons.droplets}
        label="Water turnip"
        note={water_note(play.garden)}
      />
      for side in Side.all { <ShadeButton side={side}/> }
      for side in Side.all {
        heap = play.garden.bed.shelter(side).heap
        <ChoreButton
          chore={:heap(side)}
          icon={icons.shovel}
          label="Heap {side.name}"
          note="{heap} of {highest_heap} heaps"
        />
      }
    </div>
  </section>
}

view ShadeButton(side: Side) {
  live is_shaded = play.garden.bed.shelter(side).is_shaded

  <ChoreButton
    chore={:shade(side)}
    icon={if @is_shaded { icons.umbrella_off } else { icons.umbrella }}
    label={if @is_shaded { "Unshade {side.name}" } else { "Shade {side.name}" }}
    note={if @is_shaded { "Parasol is up" } else { "Parasol is down" }}
  />
}

view ChoreButton(chore: Chore, icon: Drawing, label: Str, note: Str) {
  <button
    class="chore"
    aria-label={label}
    aria-description={note}
    disabled={not play.game.can_do(chore)}
    on.click={play.do_chore(chore, press_of(event))}
  >
    <Icon name={icon}/>
    <span>{label}<small>{note}</small></span>
  </button>
}

fn water_note(garden: Garden) -> Text {
  if garden.bed.soaking(garden.sky()) > 0 { return "Sudden soaking!" }
  if garden.bed.is_dry(garden.sky()) { "Soil is parched" } else { "Swells it faster" }
}

fn sister_note(garden: Garden) -> Text {
  pods = "{garden.sister.pods()} of {most_pods} pods"
  if garden.sister.is_thirsty(garden.sky()) { "Thirsty, {pods}" } else { pods }
}
