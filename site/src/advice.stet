// Grandpa's word on the garden. He gives the news, and then mentions only the most pressing thing.
import ./rules/garden { Garden }
import ./rules/grandma { longest_stay }
import ./rules/outline { Place, name_of, patch_count }
import ./rules/reading { places_that_are, readings_of }

// Soil that reads this much needs no more water, and is ready for a downpour.
const well_watered = 80

// Skin that stretches less than this is what the panel calls leathery, or corky.
const leathery_below = 750

// How Grandma's stay went, if asking her was the last move.
pub type Stay = not_asked | refused | cut_short(days: Int) | whole_week

pub fn stay_of(days: Int) -> Stay {
  if days == 0 { return :refused }
  if days < longest_stay { :cut_short(days) } else { :whole_week }
}

// The cracks are those that opened last night, or in Grandma's stay if she has just left.
pub data News { stay: Stay = :not_asked, cracks: List<Place> = [] }

// With no warning on the ring, nothing else would show why she went home.
const why_she_left = "Watering today would split the skin, so she left it to you."

pub fn advice_on(garden: Garden, has_time: Bool, news: News) -> Text {
  crack = if news.cracks.is_empty() { "" } else { "Crack! There goes {named(news.cracks)}. " }
  urgent = urgent_word(garden, has_time)
  match news.stay {
    :not_asked => crack + (urgent else hint(garden, news))
    :whole_week => minded_for(longest_stay) + crack + (urgent else hint(garden, news))
    :cut_short(days) => minded_for(days) + crack + (urgent else why_she_left)

    // No day has passed, so there's no new crack, and only a split can be urgent.
    :refused => match urgent {
      some(warning) => "Grandma didn't stay. Watering would split even more. {warning}"
      none => "Grandma didn't stay. {why_she_left}"
    }
  }
}

fn minded_for(days: Int) -> Text {
  "Grandma minded the garden for {days.with_noun("day", "days")}. "
}

fn urgent_word(garden: Garden, has_time: Bool) -> Text? {
  if garden.is_over() { return "That's the summer gone. Fetch the rope!" }
  splits = places_that_are(readings_of(garden), :splitting)
  if splits.is_empty() { return none }
  remedy = if has_time {
    "Thin a leaf or put up shade to slow the sugar."
  } else {
    "Undo a chore and try another, or let it go."
  }

  "Careful, {named(splits)} will split tonight! {remedy}"
}

fn named(places: [Place]) -> Text {
  match places {
    [only] => "the {name_of(only)}"
    [first, second] => "the {name_of(first)} and the {name_of(second)}"
    else => "the skin in {places.size} places"
  }
}

fn hint(garden: Garden, news: News) -> Text {
  claim if garden.patches.any(patch => patch.is_cracked) { not result.contains("room to spare") }

  sky = garden.sky()
  if garden.day == 0 {
    return "One seed, one summer! Water makes it swell. The ring shows the strain on its skin, so don't let that fill up."
  }

  if storm_in(garden) is some(days) {
    when = if days == 1 { "tomorrow" } else { "in {days} days" }
    return "There's a downpour {when}. Dry roots will gulp it, so get them used to water first."
  }

  if garden.bed.is_dry(sky) {
    return "The soil's parched, and that stiffens the skin all round. Water it, but gently."
  }

  if sunburned(garden) is some(place) {
    return "The sun's turning the {name_of(place)} to leather. Cover it, and it'll soften."
  }

  if garden.sister.is_thirsty(sky) {
    return "Little sister's thirsty, and next year's seed is up to her."
  }

  if readings_of(garden).any(reading => reading.alarm == :taut) {
    return "Tight as a drum, but it'll hold tonight. That's how prizes are won."
  }

  // He doesn't urge more water on wet soil, nor in the same breath as he reports a crack.
  if garden.bed.wetness(sky) >= well_watered or not news.cracks.is_empty() {
    return "Hush. You can hear it growing."
  }

  if garden.cracks() > 0 { return "More water, more turnip." }
  "The skin has room to spare. More water, more turnip."
}

// The days until a downpour, if that's three or fewer and the soil isn't ready for it.
fn storm_in(garden: Garden) -> Int? {
  if garden.bed.wetness(garden.sky()) >= well_watered { return none }
  [1, 2, 3].first_where(days => garden.weather.get(garden.day + days) == :downpour)
}

fn sunburned(garden: Garden) -> Place? {
  for place in 0..patch_count {
    patch = garden.patches[place]
    is_stiffening = garden.bed.weathering(garden.sky(), place) < 0
    if is_stiffening and patch.stretch < leathery_below and not patch.is_cracked { return place }
  }

  none
}
