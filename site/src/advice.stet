// Grandpa's word on the garden. He mentions only the most pressing thing.
import ./rules/garden { Garden }
import ./rules/grandma { longest_stay }
import ./rules/outline { Place, name_of, patch_count }
import ./rules/reading { places_that_are, readings_of }

// The stay is the number of days for which Grandma has just minded the garden.
pub fn advice_on(garden: Garden, has_time: Bool, fresh_cracks: [Place], stay: Int? = none) -> Text {
  news = news_of(fresh_cracks, stay)
  if garden.is_over() { return "{news}That's the summer gone. Fetch the rope!" }
  splits = places_that_are(readings_of(garden), :splitting)
  if splits.is_empty() {
    // With no warning on the ring, nothing else would show why she went home.
    has_left_early = stay is some(days) and days < longest_stay
    if has_left_early {
      return "{news}Watering today would split the skin, so she left it to you."
    }

    return news + hint(garden, not fresh_cracks.is_empty())
  }

  refusal = if stay == 0 { "Watering would split even more. " } else { "" }
  remedy = if has_time {
    "Thin a leaf or put up shade to slow the sugar."
  } else {
    "Undo a chore and try another, or let it go."
  }

  "{news}{refusal}Careful, {named(splits)} will split tonight! {remedy}"
}

fn news_of(fresh_cracks: [Place], stay: Int?) -> Text {
  crack = if fresh_cracks.is_empty() { "" } else { "Crack! There goes {named(fresh_cracks)}. " }
  days = stay else return crack
  if days == 0 { return "Grandma didn't stay. " }
  "Grandma minded the garden for {days.with_noun("day", "days")}. {crack}"
}

fn named(places: [Place]) -> Text {
  match places {
    [only] => "the {name_of(only)}"
    [first, second] => "the {name_of(first)} and the {name_of(second)}"
    else => "the skin in {places.size} places"
  }
}

fn hint(garden: Garden, has_just_cracked: Bool) -> Text {
  claim if garden.patches.any(patch => patch.is_cracked) { not result.contains("room to spare") }

  sky = garden.sky()
  if garden.day == 0 {
    return "One seed, one summer! Water makes it swell. The ring shows the strain on its skin, so don't let that fill up."
  }

  if storm_in(garden) is some(days) {
    when = if days == 1 { "tomorrow" } else { "in {days} days" }
    return "There's a downpour {when}. Dry roots will gulp it, so get them used to water first."
  }

  if garden.bed.is_dry(sky) {
    return "The soil's parched, and that stiffens the skin all round. Water it, but gently."
  }

  if sunburned(garden) is some(place) {
    return "The sun's turning the {name_of(place)} to leather. Cover it, and it'll soften."
  }

  if garden.sister.is_thirsty(sky) {
    return "Little sister's thirsty, and next year's seed is up to her."
  }

  if readings_of(garden).any(reading => reading.alarm == :taut) {
    return "Tight as a drum, but it'll hold tonight. That's how prizes are won."
  }

  if garden.bed.wetness(sky) >= 80 or has_just_cracked {
    "Hush. You can hear it growing."
  } else if garden.cracks() > 0 {
    "More water, more turnip."
  } else {
    "The skin has room to spare. More water, more turnip."
  }
}

// The days until a downpour, if that's three or fewer and the soil isn't ready for it.
fn storm_in(garden: Garden) -> Int? {
  if garden.bed.wetness(garden.sky()) >= 80 { return none }
  [1, 2, 3].first_where(days => garden.weather.get(garden.day + days) == :downpour)
}

fn sunburned(garden: Garden) -> Place? {
  for place in 0..patch_count {
    patch = garden.patches[place]
    is_stiffening = garden.bed.weathering(garden.sky(), place) < 0
    if is_stiffening and patch.stretch < 750 and not patch.is_cracked { return place }
  }

  none
}
