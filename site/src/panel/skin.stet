// The strain on every patch, and a closer look at one of them.
import icons { Icon }
import ../play
import ../press { press_of }
import ../rules/garden { Garden }
import ../rules/outline { Place, name_of, side_of }
import ../rules/reading { Reading }
import ../rules/skin { Stretch }
import ../words { capitalized }

// A bar has room to show this much strain.
const tallest_bar = 125

pub view SkinCard() {
  <section class="leaflet skin" aria-label="Skin">
    <h2>"Strain by tonight" <small>"Skin splits above 100%"</small></h2>
    <div class="bars">
      for reading in play.readings { <Bar reading={reading}/> }
    </div>
    <div class="bar-legend" aria-hidden="true">
      <span>"left neck"</span><span>"heels"</span><span>"right neck"</span>
    </div>
    <div class="closeup">
      <div>
        <strong>{summary(play.readings[play.focus])}</strong>
        <small>{condition(play.garden, play.focus)}</small>
      </div>
      <button
        disabled={not play.game.can_do(:thin(play.focus))}
        on.click={play.do_chore(:thin(play.focus), press_of(event))}
      >
        <Icon name={icons.scissors}/>"Thin its leaf"
      </button>
    </div>
  </section>
}

view Bar(reading: Reading) {
  <button
    class="plain bar is-{reading.alarm.name}"
    aria-label={summary(reading)}
    aria-pressed={reading.place == play.focus}
    on.click={play.choose(reading.place)}
  >
    if reading.alarm == :cracked {
      <span>"✕"</span>
    } else {
      <i style.height="{min(reading.percent, tallest_bar) * 100 / tallest_bar}%"></i>
      <span>{reading.percent}</span>
    }
  </button>
}

fn summary(reading: Reading) -> Text {
  name = capitalized(name_of(reading.place))
  match reading.alarm {
    :cracked => "{name}: cracked"
    :splitting => "{name}: {reading.percent}%, will split"
    else => "{name}: {reading.percent}%"
  }
}

fn condition(garden: Garden, place: Place) -> Text {
  patch = garden.patches[place]
  if patch.is_cracked { return "It leaks sugar, and has lost half its weight." }
  is_shaded = garden.bed.shelter(side_of(place)).is_shaded
  cover = if garden.bed.is_buried(place) { "buried" } else if is_shaded { "shaded" } else { "bare" }
  trend = if garden.bed.weathering(garden.sky(), place) < 0 { ", stiffening" } else { "" }
  "{texture(patch.stretch)} skin, {cover}{trend}"
}

table texture(stretch: Stretch) -> Str {
  0..=549   => "Corky"
  550..=749 => "Leathery"
  750..=899 => "Firm"
  else      => "Supple"
}
