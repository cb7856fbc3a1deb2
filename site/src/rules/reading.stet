// What the gauges say about each patch. The ring on the canvas and the bars beside it both draw
// these readings.
import ./garden { Garden }
import ./outline { Place, patch_count }

const taut_from = 80

pub type Alarm = easy | taut | splitting | cracked

pub data Reading { key place: Place, percent: Int, alarm: Alarm }

pub fn readings_of(garden: Garden) -> List<Reading> {
  claim never panics
  claim result.size == patch_count
  claim every place: Place {
    result[place].place == place and result[place].percent == garden.strain_tonight(place)
  }

  claim every place: Place {
    (result[place].alarm == :splitting) == garden.will_split(place)
  }

  claim every place: Place {
    (result[place].alarm == :cracked) == garden.patches[place].is_cracked
  }

  List.filled_by(patch_count, place => {
    percent = garden.strain_tonight(place)
    Reading { place, percent, alarm: alarm_for(garden.patches[place].is_cracked, percent) }
  })
}

fn alarm_for(is_cracked: Bool, percent: Int) -> Alarm {
  if is_cracked { return :cracked }
  if percent > 100 { return :splitting }
  if percent >= taut_from { :taut } else { :easy }
}

// The whole patch that's under the most strain, unless all have cracked.
pub fn most_strained(readings: [Reading]) -> Reading? {
  claim if result is some(worst) { readings.has(worst) and worst.alarm != :cracked }
  claim every reading in readings {
    reading.alarm == :cracked or (result is some(worst) and worst.percent >= reading.percent)
  }

  readings.filter(reading => reading.alarm != :cracked).max_by(reading => reading.percent)
}

pub fn places_that_are(readings: [Reading], alarm: Alarm) -> List<Place> {
  claim every reading in readings { reading.alarm != alarm or result.has(reading.place) }
  claim every place in result {
    any reading in readings { reading.place == place and reading.alarm == alarm }
  }

  readings.filter(reading => reading.alarm == alarm).map(reading => reading.place)
}

expect [79, 80, 100, 101].map(percent => alarm_for(false, percent))
  == [:easy, :taut, :taut, :splitting]
