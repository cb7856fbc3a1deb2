import test_tabs { BrowserTab, TestColor, css, wait }
import ./helpers/gardeners { idle_until }
import ./helpers/page { open_game, open_plot, text_of }
import ./helpers/pixels { amber, color_on_stage, gash, green, on_canvas, red, rgb }
import ./helpers/plots { Plot }

with test_tabs

// The turnip of a Plot has a radius of 152. Its shoulders are 150 from the middle, at 45 degrees,
// and their gauges run from 156 to 182.
fn shoulder(side: F64, distance: F64) -> (F64, F64) { (side * distance * 0.707, -distance * 0.707) }

test "the ring shows each patch's strain beside that patch, filled as far as the strain goes" {
  tab = open_plot(Plot { stretches: [(1, 437), (9, 500)] })
  wait(1s)
  (left_x, left_y) = shoulder(-1.0, 177.0)
  expect color_on_stage(tab, left_x, left_y) == red
  (low_x, low_y) = shoulder(1.0, 164.0)
  expect color_on_stage(tab, low_x, low_y) == green
  (high_x, high_y) = shoulder(1.0, 171.0)
  expect color_on_stage(tab, high_x, high_y) != green
  expect color_on_stage(tab, 181.8, -48.7) == amber
}

test "a crack is drawn on the patch that split, and not across from it" {
  tab = open_plot(Plot { cracked: [1] })
  wait(1s)
  expect color_on_stage(tab, -101.0, -101.0) == gash
  expect color_on_stage(tab, 101.0, -101.0) != gash
}

test "soil is heaped on the side that was asked for" {
  tab = open_plot(Plot {})
  wait(1s)
  (left, right) = (color_on_stage(tab, -205.0, -24.0), color_on_stage(tab, 205.0, -24.0))
  tab.click("Heap left")
  wait(2s)
  soil = rgb(0x7d5b3d)
  expect left != soil and color_on_stage(tab, -205.0, -24.0) == soil
  expect color_on_stage(tab, 205.0, -24.0) == right
}

test "the turnip stays in the ground until the pull is enough, and then leaves it" {
  // This one weighs 103 kg and the grip is 40, so it takes two.
  tab = open_plot(Plot { day: 42, flesh: 6000 })
  tab.click("Fetch the rope")
  for is_out in [false, true] {
    tab.click(css("#onward"))
    wait(3s)
    box = tab.bounding_box(css("canvas"))
    row = List.filled_by(
      12,
      step => tab.color_at(css("canvas"), box.width * F64(step) / 20.0, box.height * 0.77),
    )
    expect row.any(color => color.r > 220 and color.g > 200) == not is_out
  }
}

fn click_stage(tab: BrowserTab, x: F64, y: F64) {
  (across, down) = on_canvas(tab, x, y)
  tab.point_at(css("canvas"), across, down)
  tab.pointer_down()
  tab.pointer_up()
}

test "a click on the outline picks that patch, and a click on the sky does nothing" {
  tab = open_plot(Plot {})
  click_stage(tab, 110.0, 110.0)
  expect text_of(tab, ".closeup strong") == "Right hip: 45%"
  click_stage(tab, -170.0, -40.0)
  expect text_of(tab, ".closeup strong") == "Left cheek: 45%"
  click_stage(tab, -330.0, -380.0)
  expect text_of(tab, ".closeup strong") == "Left cheek: 45%"
  expect text_of(tab, ".chores-left") == "2 left today"
}

test "one click picks a leaf, and a second thins it" {
  tab = open_plot(Plot {})

  // This is the outermost leaf on the right.
  click_stage(tab, 150.0, -178.0)
  expect text_of(tab, ".closeup strong") == "Right neck: 45%"
  expect text_of(tab, ".chores-left") == "2 left today"
  click_stage(tab, 150.0, -178.0)
  expect text_of(tab, ".closeup strong") == "Right neck: 35%"
  expect text_of(tab, ".chores-left") == "1 left today"
}

test "the scissors work on a young leaf, even one that's behind the ring" {
  tab = open_plot(Plot {})
  tab.click("Thin its leaf")
  tab.click("Next day")
  wait(2s)
  click_stage(tab, -40.0, -150.0)
  expect text_of(tab, ".closeup strong").starts_with("Left neck")

  // They've risen to just above the ring.
  click_stage(tab, -85.0, -187.0)
  expect text_of(tab, ".chores-left") == "1 left today"
}

test "a young leaf's scissors neither hide the next patch's red gauge, nor take a click on it" {
  tab = open_plot(Plot { stretches: [(1, 380)], leaves: [(0, 11)] })
  tab.click(css(".bar:nth-of-type(1)"))
  wait(400ms)
  expect color_on_stage(tab, -92.0, -143.0) == red
  click_stage(tab, -92.0, -143.0)
  expect text_of(tab, ".closeup strong").starts_with("Left shoulder")
  expect text_of(tab, ".chores-left") == "2 left today"
}

test "a click on a tag picks its own patch, and leaves the leaf behind it alone" {
  tab = open_plot(Plot { stretches: [(1, 400)] })
  tab.click("Right hip: 45%")
  (x, y) = shoulder(-1.0, 216.0)
  for _ in 0..2 { click_stage(tab, x, y) }
  expect text_of(tab, ".closeup strong") == "Left shoulder: 111%, will split"
  expect text_of(tab, ".chores-left") == "2 left today"
}

test "the outline bulges where the flesh has grown" {
  tab = open_plot(Plot { swollen: [3, 4] })
  wait(1s)
  expect color_on_stage(tab, -165.0, 95.0).r > 220 and color_on_stage(tab, 165.0, 95.0).r < 150
}

test "cork is drawn on the patch that has stiffened" {
  tab = open_plot(Plot { stretches: [(3, 450)] })
  wait(1s)
  expect color_on_stage(tab, -139.0, 37.0).b < 110 and color_on_stage(tab, 139.0, 37.0).b > 150
}

test "a parasol goes up on the side that was asked for" {
  tab = open_plot(Plot { skies: ["scorcher"] })
  tab.click("Shade right")
  wait(3s)
  stripe = rgb(0xfff6e2)
  expect color_on_stage(tab, 186.0, -332.0) == stripe
    and color_on_stage(tab, -186.0, -332.0) != stripe
}

test "Grandma is drawn on the rope once she's called, and not before" {
  tab = open_plot(Plot { day: 42 })
  tab.click("Fetch the rope")
  for is_called in [false, true] {
    tab.click(css("#onward"))
    wait(3s)

    // This row is just above the ground, where her blue skirt is.
    box = tab.bounding_box(css("canvas"))
    row = List.filled_by(
      30,
      step => tab.color_at(
        css("canvas"),
        box.width * (0.6 + F64(step) / 100.0),
        box.height * 0.675,
      ),
    )
    expect row.any(color => color == rgb(0x2f6f8e)) == is_called
  }
}

// Points that are scattered over the whole canvas.
fn sample_of_picture(tab: BrowserTab) -> List<TestColor> {
  box = tab.bounding_box(css("canvas"))
  List.filled_by(150, at => {
    tab.color_at(
      css("canvas"),
      box.width * F64(at * 37 % 150) / 150.0,
      box.height * F64(at) / 150.0,
    )
  })
}

test "even in a downpour the picture stands still, just if the browser asks for less motion" {
  set_time_limit(120s)
  tab = open_game(idle_until(7))
  is_reduced = each(true, false)
  tab.set_reduced_motion(is_reduced)
  wait(5s)
  before = sample_of_picture(tab)
  wait(1s)
  expect text_of(tab, ".today span") == "Downpour"
  expect (sample_of_picture(tab) == before) == is_reduced
}
