// Which windows get which of style.css's layouts. Each size is at the edge of its layout.
import test_tabs { BrowserTab, css }
import ../helpers/gardeners { idle_until }
import ../helpers/page { open_game }

with test_tabs

// Where a part of the page is, as seen from the picture.
fn position_of(tab: BrowserTab, part: Str) -> Text {
  (picture, box) = (tab.bounding_box(css("canvas")), tab.bounding_box(css(part)))
  if box.x >= picture.x + picture.width { return "beside" }
  if box.y >= picture.y + picture.height { "below" } else { "over" }
}

// Where Grandpa's line and the chores are, and whether the chores or the bars come first.
data Layout { line: Text, chores: Text, first: Text }

fn layout_of(tab: BrowserTab) -> Layout {
  are_chores_first = tab.bounding_box(css(".chores")).y < tab.bounding_box(css(".bars")).y
  Layout {
    line: position_of(tab, ".speech"),
    chores: position_of(tab, ".chores"),
    first: if are_chores_first { "chores" } else { "bars" },
  }
}

fn expect_layout(windows: [(Int, Int)], layout: Layout) {
  tab = open_game(idle_until(1))
  tab.set_frame_rate(1)
  for (width, height) in windows {
    tab.resize(width, height)
    expect layout_of(tab) == layout
  }
}

test "a narrow window has Grandpa's line and then the chores below the picture" {
  windows = [(567, 378), (568, 379), (568, 279), (896, 700)]
  expect_layout(windows, Layout { line: "below", chores: "below", first: "chores" })
}

test "a short, wide window has Grandpa's line and the chores beside the picture" {
  windows = [(568, 378), (568, 280), (960, 640)]
  expect_layout(windows, Layout { line: "beside", chores: "beside", first: "chores" })
}

test "any other window has Grandpa's line below the picture, and the bars and chores beside it" {
  windows = [(897, 700), (959, 640), (962, 641), (897, 279)]
  expect_layout(windows, Layout { line: "below", chores: "beside", first: "bars" })
}
