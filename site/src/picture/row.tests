import json
import test_tabs { BrowserTab, css, wait }
import ./bulb { angle_of }
import ../helpers/gardeners { idle_until, pulled_up }
import ../helpers/page { open_game, text_of }
import ../helpers/pixels { color_drawn, gash, rgb }
import ../helpers/plots { Plot }
import ../helpers/windows { draw_windows, expect_in_plain_view }

test "any four turnips are drawn at one scale, each within its quarter" (
  sizes: [u16; 4],
  lump: u8,
) {
  (width, height) = each((364.0, 140.0), (614.0, 112.0), (910.0, 272.0), (520.0, 80.0))
  gardens = sizes.map(size => {
    plot = Plot { day: 42, flesh: 1800 + Int(size) * 3 / 4, swollen: [Int(lump) % 16] }
    plot.game().garden()
  })

  spots = spots_in(width, height, gardens, each(false, true))
  zoom = spots[0].scale * spots[0].bulb.radii[0] / F64(gardens[0].patches[0].flesh)
  for at, spot in spots {
    for place, patch in gardens[at].patches {
      expect (spot.scale * spot.bulb.radii[place] - zoom * F64(patch.flesh)).abs() < 0.001
    }

    for degree in 0..360 {
      edge = spot.bulb.edge(tau * F64(degree) / 360.0)
      (x, y) = (spot.middle.x + edge.x * spot.scale, spot.middle.y + edge.y * spot.scale)
      expect F64(at) < x / width * 4.0 < F64(at + 1) and 0.0 < y < height
    }
  }
}

// A turnip's lower half is creamy, and the soil, the straw and the tent aren't.
fn is_flesh(tab: BrowserTab, spot: Spot, point: Point) -> Bool {
  color = color_drawn(tab, "#row", spot.middle, spot.scale, point)
  color.r > 215 and color.b > 150
}

// Expects these turnips on the canvas, with their own outlines and cracks, and returns their spots.
fn expect_drawn(tab: BrowserTab, lineup: Lineup) -> List<Spot> {
  wait(1s)
  box = tab.bounding_box(css("#row"))
  gardens = lineup.entries.map(entry => entry.garden)
  spots = spots_in(box.width, box.height, gardens, lineup.phase == :judged)
  for at, spot in spots {
    for place, patch in lineup.entries[at].garden.patches {
      in_gash = spot.bulb.edge(angle_of(place), outside: -spot.bulb.radius * 0.06)
      color = color_drawn(tab, "#row", spot.middle, spot.scale, in_gash)
      expect (color == gash) == patch.is_cracked
    }

    // There's flesh just inside each hip, and none just outside it.
    for hip in [4, 7] {
      for side in [-1.0, 1.0] {
        point = spot.bulb.edge(angle_of(hip), outside: side * 3.0 / spot.scale)
        expect is_flesh(tab, spot, point) == (side < 0.0)
      }
    }
  }

  spots
}

test "the picture has each turnip's outline and cracks, and follows the game" with test_tabs {
  set_time_limit(120s)
  tab = open_game(idle_until(15))
  tab.click("Over the fence")
  for day in [15, 29, 40] {
    tab.store(:local, "turnip", json.encode(idle_until(day)))
    _ = expect_drawn(tab, idle_until(day).over_the_fence())
  }

  tab.resize(900, 700)
  _ = expect_drawn(tab, idle_until(40).over_the_fence())
}

test "at the show, Ivan's turnip is drawn larger than Vera's" with test_tabs {
  game = pulled_up(idle_until(43))
  tab = open_game(game)
  tab.click("See the show")
  radii =
    expect_drawn(tab, game.show() else panic("it's out")).map(spot => spot.scale * spot.bulb.radius)

  expect radii[1] > radii[2]
}

test "at the show, each grower's rosette has the color of their prize" with test_tabs {
  tab = open_game(pulled_up(idle_until(43)))
  tab.click("See the show")
  wait(1s)
  box = tab.bounding_box(css("#row"))
  for at, hex in [0x8a7f78, 0xc9861a, 0x2f6fae, 0xc8302a] {
    color = tab.color_at(css("#row"), box.width * (F64(at) + 0.65) / 4.0 + 12.0, box.height * 0.84)
    expect color == rgb(hex)
  }
}

// Opens Over the fence on day 29, or else the show, and returns what it should have.
fn open_row(is_show: Bool) -> (BrowserTab, Lineup) {
  game = if is_show { pulled_up(idle_until(43)) } else { idle_until(29) }
  tab = open_game(game)
  tab.set_frame_rate(1)
  tab.click(css(".neighbors button"))
  expect text_of(tab, ".entries dl div:nth-child(2) dd")
    == if is_show { "212 | 437 | 393 | 671" } else { "90 | 180 | 139 | 253" }
  (tab, game.show() else game.over_the_fence())
}

fn expect_four_turnips(tab: BrowserTab, lineup: Lineup, width: Int, height: Int) {
  tab.resize(width, height, pixel_ratio: 2.0)
  wait(1s)
  box = tab.bounding_box(css("#row"))
  expect box.height >= 80.0 and not tab.overflows_horizontally(css(".lineup, .entries li"))
  gardens = lineup.entries.map(entry => entry.garden)
  for spot in spots_in(box.width, box.height, gardens, lineup.phase == :judged) {
    expect is_flesh(tab, spot, spot.bulb.edge(angle_of(5), outside: -0.3 * spot.bulb.radius))
  }

  for part in ["#row", ".lineup button"] {
    below = tab.bounding_box(css(part))
    tab.scroll_by(css(".lineup"), 0.0, below.y + below.height / 2.0 - F64(height) / 2.0)
    expect_in_plain_view(tab, css(part), width, height)
  }
}

test "a small sideways phone has all four turnips, and a way back to the garden" with test_tabs {
  set_time_limit(120s)
  (tab, lineup) = open_row(each(false, true))
  for (width, height) in [(568, 320), (568, 280), (592, 360), (513, 320), (546, 260)] {
    expect_four_turnips(tab, lineup, width, height)
  }
}

// The edges are the smallest windows, and those on each side of where the styles change.
test "a window of any size has all four turnips, and a way back to the garden" with test_tabs {
  set_time_limit(120s)
  (tab, lineup) = open_row(each(false, true))
  edges: List<(Int, Int)> = [
    (512, 260), (567, 399), (568, 150), (568, 545), (599, 399), (600, 150), (600, 545), (320, 150),
  ]
  for (width, height) in edges + draw_windows(12, (320, 150), (1400, 1200)) {
    expect_four_turnips(tab, lineup, width, height)
  }
}
