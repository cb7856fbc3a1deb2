// Ways to open the page on a garden whose every number is known.
import json
import random
import test_tabs { BrowserTab, css, open_blank_tab, wait }
import ./picture/bulb { angle_of }
import ./picture/camera { Camera }
import ./picture/geometry { Point }
import ./picture/motion { Motion }
import ./rules/chore { Chore }
import ./rules/game { Game }
import ./rules/rival { Rival }

// A saved game, which is written out by hand so that the tests don't lean on the rules. Unless a
// test says otherwise, the turnip weighs 480 kg, and every patch grows 144 on a cloudy day, on top
// of the 300 that its skin is already behind.
pub data Plot {
  day: Int = 20,
  vigor: Int = 0,
  suppleness: Int = 0,
  // The weather from today on. The rest of the summer is cloudy.
  skies: List<Text> = [],
  moisture: Int = 55,
  flesh: Int = 10_000,
  // How far the skin is behind the flesh.
  lag: Int = 300,
  // The patches that can't stretch the usual 1000.
  stretches: List<(Int, Int)> = [],
  cracked: List<Int> = [],
  // The patches that are half as big again as the rest.
  swollen: List<Int> = [],
  // The leaves that aren't at their full 100.
  leaves: List<(Int, Int)> = [],
  leaf_vigors: List<Int> = List.filled(12, 100),
  sister_moisture: Int = 55,
  ripeness: Int = 0,
  // The kilos, cracks and helpers of each earlier year.
  years: List<(Int, Int, Int)> = [],
}

fn Plot.patch_json(self, place: Int) -> Text {
  flesh = if @swollen.has(place) { @flesh * 3 / 2 } else { @flesh }
  stretch = @stretches.first_where(pair => pair.0 == place).map(pair => pair.1) else 1000
  "\{\"flesh\":{flesh},\"skin\":{flesh - @lag},\"stretch\":{stretch},\"is_cracked\":{@cracked.has(place)}}"
}

fn Plot.leaf_json(self, place: Int) -> Text {
  size = @leaves.first_where(pair => pair.0 == place).map(pair => pair.1) else 100
  "\{\"size\":{size},\"vigor\":{@leaf_vigors[place]}}"
}

pub fn Plot.json(self) -> Text {
  weather = List.filled_by(42, day => @skies.get(day - @day) else "cloudy")
  leaves = List.filled_by(12, place => @leaf_json(place))
  patches = List.filled_by(12, place => @patch_json(place))
  years = @years.map(year => "\{\"kilos\":{year.0},\"cracks\":{year.1},\"helpers\":{year.2}}")
  """
    \{"chores":[],"rope":null,"earlier_years":[{years.join(",")}],"morning":\{
    "seed":\{"vigor":{@vigor},"suppleness":{@suppleness}},
    "day":{@day},"weather":{json.encode(weather)},
    "bed":\{"moisture":{@moisture},"usual":{@moisture}},
    "leaves":[{leaves.join(",")}],"patches":[{patches.join(",")}],
    "sister":\{"moisture":{@sister_moisture},"ripeness":{@ripeness}}}}
    """
}

// A saved harvest of a turnip that Grandpa can pull up alone.
pub fn with_rope(plot: Plot, helpers: Int) -> Text {
  plot.json().replace(`"rope":null`, "\"rope\":\{\"weight\":30,\"grip\":26,\"helpers\":{helpers}}")
}

// The first morning of a summer that has the same week six times over, and leaves that get greedier
// from left to right. The rivals' figures in it are known.
pub fn plain_summer(years: List<(Int, Int, Int)> = [], suppleness: Int = 0) -> Game {
  week = ["morning_sun", "cloudy", "shower", "evening_sun", "scorcher", "scorcher", "downpour"]
  plot = Plot {
    day: 0,
    suppleness,
    skies: List.filled_by(42, day => week[day % 7]),
    flesh: 1500,
    lag: 0,
    stretches: List.filled_by(12, place => (place, 1000 + 60 * suppleness)),
    leaves: List.filled_by(12, place => (place, 40)),
    leaf_vigors: List.filled_by(12, place => 80 + 5 * place),
    years,
  }

  json.decode<Game>(plot.json())
}

// The plain summer on the morning of this day, or of harvest day for 43, if no chore has been done.
pub fn idle_until(day: Int, years: List<(Int, Int, Int)> = []) -> Game {
  var game = plain_summer(years: years)
  for _ in 1..day { game.pass_day() }
  game
}

// The plain summer on the morning of this day, if each chore so far has been Vera's.
pub fn like_vera_until(day: Int) -> Game {
  var game = plain_summer()
  for _ in 1..day {
    for _ in 0..2 { follow_list(:vera, edit game) }
    game.pass_day()
  }

  game
}

pub fn pulled_up(take game: Game) -> Game {
  game.begin_harvest()
  while game.harvest() is none { game.call_helper() }
  game
}

// Plays the plain summer as the Colonel would, but waters up to this reading.
pub fn like_the_colonel(safe_reading: Int) -> Game {
  var game = plain_summer()
  while game.is_growing() {
    for _ in 0..2 { follow_list(:colonel, edit game, safe_reading: safe_reading) }
    game.pass_day()
  }

  game
}

// A rival's list, word for word, as the player would follow it.
pub fn follow_list(rival: Rival, edit game: Game, safe_reading: Int = 90) {
  garden = game.garden()
  whole = List.filled_by(12, at => at).filter(at => not garden.patches[at].is_cracked)
  var list = List<Chore>()
  if rival == :vera and not garden.bed.left.is_shaded { list.push(:shade(:left)) }
  if rival == :vera and not garden.bed.right.is_shaded { list.push(:shade(:right)) }
  if rival != :colonel { list.push(:water) }
  if rival == :colonel {
    highest = whole.map(at => garden.strain_tonight(at)).max() else 0
    if highest > 100 {
      list.push(:thin(whole.filter(at => garden.strain_tonight(at) == highest)[0]))
    }

    var trial = copy game
    trial.do_chore(:water)
    if not whole.any(at => trial.garden().strain_tonight(at) > safe_reading) { list.push(:water) }
    list.extend([:heap(:left), :heap(:right)])
  }

  if list.first_where(chore => game.can_do(chore)) is some(chore) { game.do_chore(chore) }
}

pub fn open_plot(plot: Plot) -> BrowserTab { open_save(plot.json()) }

pub fn open_game(game: Game) -> BrowserTab { open_save(json.encode(game)) }

pub fn open_save(save: Str) -> BrowserTab {
  tab = open_blank_tab()
  tab.set_frame_rate(5)
  tab.store(:local, "turnip", save)
  tab.visit("/")
  tab
}

// After Grandma's stay, Grandpa has two cracks to report and two more to warn of, which is the most
// that he ever says.
pub fn open_on_longest_line() -> BrowserTab {
  tab = open_plot(Plot {
    skies: ["cloudy", "cloudy", "downpour"],
    moisture: 30,
    stretches: [(1, 350), (10, 350), (2, 520), (9, 520)],
  })

  wait(2s)
  tab.press("g")
  expect text_of(tab, ".speech span").starts_with(
    "Grandma minded the garden for 2 days. Crack! There goes the left shoulder and the"
  )
  expect tab.has_text(css(".speech"), "the left cheek and the right cheek will split")
  tab.set_frame_rate(1)
  tab
}

pub fn call_helpers(tab: BrowserTab, count: Int) {
  for _ in 0..count {
    tab.click(css("#onward"))
    wait(1500ms)
  }
}

pub fn text_of(tab: BrowserTab, selector: Str) -> Text { tab.texts(css(selector)).join(" | ") }

// Where a point of the stage is on the canvas, in the summer. The turnip's middle is the origin.
pub fn on_canvas(tab: BrowserTab, x: F64, y: F64) -> (F64, F64) {
  box = tab.bounding_box(css("canvas"))
  scale = min(box.width / 740.0, box.height / 700.0)
  (box.width / 2.0 + x * scale, box.height * 0.63 + y * scale)
}

pub fn color_on_stage(tab: BrowserTab, x: F64, y: F64) -> (Int, Int, Int) {
  (across, down) = on_canvas(tab, x, y)
  color = tab.color_at(css("canvas"), across, down)
  (color.r, color.g, color.b)
}

pub const sideways_phones: List<(Int, Int)> = [
  (568, 280), (640, 320), (667, 331), (844, 340), (932, 370),
]

// Windows of all sizes from the least to the most, with more of the small ones. As a test's
// parameters they'd need a new tab each, which is too slow.
pub fn draw_windows(count: Int, least: (Int, Int), most: (Int, Int)) -> List<(Int, Int)> {
  var rng = random.new(1)
  List.filled_by(
    count,
    _ => (
      least.0 + rng.below(1 + rng.below(most.0 - least.0)),
      least.1 + rng.below(1 + rng.below(most.1 - least.1)),
    ),
  )
}

// Expects all of an element to be in a window of this size, with nothing over it.
pub fn expect_in_plain_view(tab: BrowserTab, target: Str, width: Int, height: Int) {
  box = tab.bounding_box(target)
  expect 0.0 <= box.x and box.x + box.width <= F64(width)
  expect 0.0 <= box.y and box.y + box.height <= F64(height)

  // This fails if something else is at the point. The corners are rounded, so they're left out.
  (middle_x, middle_y) = (box.width / 2.0, box.height / 2.0)
  for y in [1.0, box.height - 1.0] { tab.point_at(target, middle_x, y) }
  for x in [1.0, box.width - 1.0] { tab.point_at(target, x, middle_y) }

  // Pointing didn't have to scroll.
  expect tab.bounding_box(target) == box
}

// Expects the canvas to have the ring of the plain summer's day 28, with no chores done: four red
// gauges with their tags, two cracked ones, and six green.
pub fn expect_four_splits_drawn(tab: BrowserTab) {
  box = tab.bounding_box(css("canvas"))
  motion = Motion(idle_until(28).garden(), none)
  camera = Camera(box.width, box.height, motion)
  for place in 0..12 {
    gauge = color_seen(tab, camera, motion.bulb().edge(angle_of(place), outside: 13.0))
    will_split = place is 0..=2 | 11
    expect (gauge == 0xe5302a) == will_split and (gauge == 0x4fc3a1) == (place is 3..=8)

    // A tag is tiny here, and most of it is lettering.
    tag = motion.bulb().edge(angle_of(place), outside: 66.0)
    has_tag = [-9.0, -8.0, 8.0, 9.0].any(down => {
      color_seen(tab, camera, Point { x: tag.x, y: tag.y + down }) == 0xb81d18
    })

    expect has_tag == will_split
  }
}

fn color_seen(tab: BrowserTab, camera: Camera, point: Point) -> Int {
  (x, y) = (camera.origin.x + point.x * camera.scale, camera.origin.y + point.y * camera.scale)
  color = tab.color_at(css("canvas"), x, y)
  (color.r << 16) | (color.g << 8) | color.b
}
