// Saved games whose every number is known.
import json
import ../rules/game { Game }

// A saved game, which is written out by hand so that the tests don't lean on the rules. Unless a
// test says otherwise, the turnip weighs 480 kg, and every patch grows 144 on a cloudy day, on top
// of the 300 that its skin is already behind.
pub data Plot {
  day: Int = 20,
  vigor: Int = 0,
  suppleness: Int = 0,
  // The weather from today on. The rest of the summer is cloudy.
  skies: List<Text> = [],
  moisture: Int = 55,
  flesh: Int = 10_000,
  // How far the skin is behind the flesh.
  lag: Int = 300,
  // The patches that can't stretch the usual 1000.
  stretches: List<(Int, Int)> = [],
  cracked: List<Int> = [],
  // The patches that are half as big again as the rest.
  swollen: List<Int> = [],
  // The leaves that aren't at their full 100.
  leaves: List<(Int, Int)> = [],
  leaf_vigors: List<Int> = List.filled(12, 100),
  sister_moisture: Int = 55,
  ripeness: Int = 0,
  // The kilos, cracks and helpers of each earlier year.
  years: List<(Int, Int, Int)> = [],
}

fn Plot.patch_json(self, place: Int) -> Text {
  flesh = if @swollen.has(place) { @flesh * 3 / 2 } else { @flesh }
  stretch = @stretches.first_where(pair => pair.0 == place).map(pair => pair.1) else 1000
  "\{\"flesh\":{flesh},\"skin\":{flesh - @lag},\"stretch\":{stretch},\"is_cracked\":{@cracked.has(place)}}"
}

fn Plot.leaf_json(self, place: Int) -> Text {
  size = @leaves.first_where(pair => pair.0 == place).map(pair => pair.1) else 100
  "\{\"size\":{size},\"vigor\":{@leaf_vigors[place]}}"
}

pub fn Plot.json(self) -> Text {
  weather = List.filled_by(42, day => @skies.get(day - @day) else "cloudy")
  leaves = List.filled_by(12, place => @leaf_json(place))
  patches = List.filled_by(12, place => @patch_json(place))
  years = @years.map(year => "\{\"kilos\":{year.0},\"cracks\":{year.1},\"helpers\":{year.2}}")
  """
    \{"chores":[],"rope":null,"earlier_years":[{years.join(",")}],"morning":\{
    "seed":\{"vigor":{@vigor},"suppleness":{@suppleness}},
    "day":{@day},"weather":{json.encode(weather)},
    "bed":\{"moisture":{@moisture},"usual":{@moisture}},
    "leaves":[{leaves.join(",")}],"patches":[{patches.join(",")}],
    "sister":\{"moisture":{@sister_moisture},"ripeness":{@ripeness}}}}
    """
}

pub fn Plot.game(self) -> Game { json.decode<Game>(@json()) }

// A saved harvest of a turnip that Grandpa can pull up alone.
pub fn with_rope(plot: Plot, helpers: Int) -> Text {
  plot.json().replace(`"rope":null`, "\"rope\":\{\"weight\":30,\"grip\":26,\"helpers\":{helpers}}")
}

// The first morning of a summer that has the same week six times over, and leaves that get greedier
// from left to right. The rivals' figures in it are known.
pub fn plain_summer(years: List<(Int, Int, Int)> = [], suppleness: Int = 0) -> Game {
  week = ["morning_sun", "cloudy", "shower", "evening_sun", "scorcher", "scorcher", "downpour"]
  plot = Plot {
    day: 0,
    suppleness,
    skies: List.filled_by(42, day => week[day % 7]),
    flesh: 1500,
    lag: 0,
    stretches: List.filled_by(12, place => (place, 1000 + 60 * suppleness)),
    leaves: List.filled_by(12, place => (place, 40)),
    leaf_vigors: List.filled_by(12, place => 80 + 5 * place),
    years,
  }

  plot.game()
}
