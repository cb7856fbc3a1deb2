import test_tabs { BrowserTab, css, wait }
import ./helpers/gardeners { idle_until, like_the_colonel, pulled_up }
import ./helpers/page { call_helpers, open_game, text_of, wait_out_warning }
import ./helpers/windows { expect_in_plain_view }
import ./rules/game { Game }

with test_tabs

// Opens the dialog, reads its caption and each grower's column, and closes it.
fn look(tab: BrowserTab, button: Str = "Over the fence") -> List<Text> {
  tab.click(button)
  var seen: List<Text> = [text_of(tab, ".lineup hgroup p")]
  for column in 1..=4 {
    seen.push(text_of(tab, ".entries li:nth-child({column}) :is(h3, dd, p, .award)"))
  }

  tab.click("Back to the garden")
  seen
}

const day_29: List<Text> = [
  "The morning of day 29",
  "You | 4 | 90 | 6 | 63",
  "Ivan | 3 | 180 | 5 | 135 | Yesterday: rested",
  "Vera | 2 | 139 | 0 | 139 | Yesterday: rested",
  "The Colonel | 1 | 253 | 0 | 253 | Yesterday: thinned the right neck's leaf, then watered",
]

const final_rivals: List<Text> = [
  "Ivan | 3 | 437 | 6 | 305 | Third prize",
  "Vera | 2 | 393 | 0 | 393 | Second prize",
  "The Colonel | 1 | 671 | 0 | 671 | First prize",
]

test "on day 1 all four share first place, and yesterday's chores begin on day 2" {
  tab = open_game(idle_until(1))
  names = ["You", "Ivan", "Vera", "The Colonel"]
  expect look(tab)[1..] == names.map(name => "{name} | 1 | 1 | 0 | 1")
  tab.click("Next day")
  tab.click("Over the fence")
  expect tab.texts(css(".entries .mine dt")) == ["Place", "Kilos", "Cracks", "Score"]
  expect tab.texts(css(".entries p"))[..2] == [
    "Yesterday: watered, then watered",
    "Yesterday: put up the left parasol, then put up the right parasol",
  ]
}

test "a chore, an undo and a reload change none of the figures" {
  tab = open_game(idle_until(29))
  expect look(tab) == day_29
  for label in ["Thin its leaf", "Undo", "Shade left"] {
    tab.click(label)
    expect look(tab) == day_29
  }

  tab.reload()
  expect look(tab) == day_29
}

test "from day 37 until the last heave is over, the rivals are seen as on day 36" {
  set_time_limit(120s)
  tab = open_game(idle_until(36))
  tab.set_frame_rate(1)
  screened = look(tab)[2..].map(column => {
    parts = column.split_text(" | ").list()
    "{parts[0]} | day 36 | {parts[2..].join(" | ").replace("Yesterday", "Day 35")}"
  })

  expect screened.map(column => Text(column.split_text(" | ").list()[4])) == ["200", "245", "435"]
  for _ in 36..=43 {
    wait_out_warning(tab)
    tab.press("n")
    expect look(tab)[2..] == screened
  }

  call_helpers(tab, 6)
  tab.click("Call Uncle Boris")
  caption = "Your rivals are behind screens, and were last seen on day 36."
  expect look(tab) == [caption, "You | today | 212 | 6 | 148"] + screened
  wait(1500ms)
  expect not tab.is_visible("Over the fence")
  expect look(tab, button: "See the show")
    == ["The Colonel won.", "You | 4 | 212 | 6 | 148 | Thanks for coming"] + final_rivals
}

test "after an early harvest the rivals are seen as on that day, until the turnip is out" {
  tab = open_game(idle_until(29))
  tab.click("Harvest early")
  expect tab.has_text(css("dialog"), "Your rivals' turnips will grow for all 42 days.")
  tab.click("Fetch the rope")
  expect look(tab) == day_29
  call_helpers(tab, 1)
  expect look(tab) == day_29
  call_helpers(tab, 1)
  expect look(tab, button: "See the show")[1..]
    == ["You | 4 | 90 | 6 | 63 | Thanks for coming"] + final_rivals
}

test "a shared first place leaves the second empty" {
  expect look(open_game(pulled_up(like_the_colonel(90))), button: "See the show") == [
    "You and the Colonel won.",
    "You | 1 | 671 | 0 | 671 | First prize",
    "Ivan | 4 | 437 | 6 | 305 | Highly commended",
    "Vera | 3 | 393 | 0 | 393 | Third prize",
    "The Colonel | 1 | 671 | 0 | 671 | First prize",
  ]
}

// The Colonel has thinned two leaves, which takes the most words to tell.
fn wordiest_morning() -> Game {
  var game = Game(0)
  for _ in 0..21 { game.pass_day() }
  expect game.over_the_fence().entries[3].last_chores == [:thin(11), :thin(0)]
  game
}

test "on a phone, upright or sideways, all of the dialog can be read without scrolling" {
  set_time_limit(120s)
  years = List.filled(9, (1, 0, 1))
  tab = open_game(match each(0..4) {
    0 => wordiest_morning()
    1 => idle_until(40, years: years)
    2 => pulled_up(idle_until(43, years: years))
    else => pulled_up(like_the_colonel(90))
  })

  tab.set_frame_rate(1)
  tab.click(css(".neighbors button"))
  for (width, height) in [(390, 760), (568, 320), (640, 320), (844, 340), (1280, 800)] {
    tab.resize(width, height)
    wait(1s)
    for part in [".lineup hgroup", "#row", ".lineup button", ".entries li:last-child"] {
      expect_in_plain_view(tab, css(part), width, height)
    }

    expect not tab.overflows_horizontally(css(".lineup, .entries li, .entries dl div"))
    expect tab.bounding_boxes(css(".entries :is(dt, dd)")).all(text => text.height >= 14.0)
    expect tab.bounding_box(css("#row")).height >= 100.0
  }
}

test "the help explains the show" {
  tab = open_game(idle_until(1))
  tab.click("How to play")
  expect tab.is_visible("A score is the kilos, less 5% of them for each crack.")
}
