// The next few days' weather. The forecast is never wrong.
import icons { Drawing, Icon }
import ./play
import ./rules/weather { Sky, summer_days }

const days_shown = 6

table icon_of(sky: Sky) -> Drawing {
  :cloudy      => icons.cloud
  :morning_sun => icons.sun
  :evening_sun => icons.sun
  :scorcher    => icons.flame
  :shower      => icons.cloud_drizzle
  :downpour    => icons.cloud_lightning
}

pub view Forecast() {
  live today = play.garden.day

  <ol class="forecast" aria-label="Forecast">
    for day in @today..min(@today + days_shown, summer_days) {
      sky = play.garden.weather[day]
      <li class="sky-{sky.name}" class.today={day == @today}>
        <small>
          if day == @today { "Today" } else { "Day {day + 1}" }
        </small>
        <Icon name={icon_of(sky)}/>
        <span>{sky.label}</span>
      </li>
    }
    if @today + days_shown > summer_days {
      <li><small>"At last"</small><Icon name={icons.trophy}/><span>"Harvest"</span></li>
    }
  </ol>
}
