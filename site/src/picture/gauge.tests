// The ring and its tags, read back from the page's canvas.
import math { tau }
import test_tabs { BrowserTab, TestColor, css, wait }
import ../helpers/page { open_plot }
import ../helpers/pixels { amber, color_on_stage, gash, green, red, rgb, warning_plate }
import ../helpers/plots { Plot }
import ../helpers/windows { sideways_phones }

with test_tabs

const plain_plate = rgb(0x33231b)

// How far the middle of each patch of a Plot is from the turnip's, from the neck to the heel.
const radii = [138.7, 149.9, 161.2, 161.9, 155.2, 159.4]

// A gauge runs from 6 to 32 outside its patch, and a tag's middle is this far out.
const to_tag = 66.0

fn beside(place: Int, outside: F64) -> (F64, F64) {
  distance = radii[min(place, 11 - place)] + outside
  angle = (F64(place) + 0.5) / 12.0 * tau
  (-distance * angle.sin(), -distance * angle.cos())
}

// A letter for each of the twelve gauges, which gives its color at this percentage.
fn ring_at(tab: BrowserTab, percent: Int) -> Text {
  List
    .filled_by(12, place => {
      (x, y) = beside(place, 6.0 + 0.26 * F64(percent))
      color = color_on_stage(tab, x, y)
      if color == green {
        "g"
      } else if color == amber {
        "a"
      } else if color == red {
        "r"
      } else {
        "."
      }
    })
    .join("")
}

fn tagged(tab: BrowserTab, plate: TestColor) -> List<Int> {
  List.filled_by(12, place => place).filter(place => {
    (x, y) = beside(place, to_tag)
    color_on_stage(tab, x, y - 9.0) == plate
  })
}

test "all twelve gauges are drawn, above the ground and below, each as full as its own strain" {
  // These are at 117%, 89%, 111%, 74% and 89%, and the other whole patches are at 45%.
  tab = open_plot(Plot {
    stretches: [(1, 380), (4, 500), (6, 400), (8, 600), (9, 500)],
    cracked: [3],
  })

  wait(1s)
  expect ring_at(tab, 33) == "grg.agrggagg"
  expect ring_at(tab, 60) == ".r..a.r.ga.."
  expect ring_at(tab, 81) == ".r..a.r..a.."

  // A splitting patch overflows its gauge. The picked one has an outline there, so pick another.
  tab.click("Left neck: 45%")
  wait(400ms)
  expect ring_at(tab, 109) == ".r....r....."
  expect tagged(tab, warning_plate) == [1, 6] and tagged(tab, plain_plate).is_empty()
}

test "a sideways phone has all twelve gauges, and both necks' tags" {
  set_time_limit(120s)
  tab = open_plot(Plot { stretches: [(0, 400), (11, 400)] })
  tab.set_frame_rate(2)
  for (width, height) in sideways_phones {
    tab.resize(width, height, pixel_ratio: 2.0)
    wait(1s)
    expect ring_at(tab, 25) == "rggggggggggr" and tagged(tab, warning_plate) == [0, 11]
  }
}

test "every gauge and tag answers a chore, and its undoing" {
  // Each patch is at 99%, and a can of water takes it to 105%.
  tab = open_plot(Plot { stretches: List.filled_by(12, place => (place, 450)) })
  tab.click("Water turnip")
  wait(2s)
  expect ring_at(tab, 60) == "rrrrrrrrrrrr" and tagged(tab, warning_plate).size == 12
  tab.click("Undo")
  tab.click("Right hip: 99%")
  wait(400ms)
  expect ring_at(tab, 60) == "aaaaaaaaaaaa" and tagged(tab, warning_plate).is_empty()
  expect tagged(tab, plain_plate) == [7]
}

// How far the lettering on the left belly's tag reaches to the right of the tag's middle.
fn reach_of_lettering(stretch: Int) -> Int? {
  tab = open_plot(Plot { stretches: [(3, stretch)] })
  wait(1s)
  (x, y) = beside(3, to_tag)
  List
    .filled_by(27, step => step)
    .last_where(step => color_on_stage(tab, x + F64(step), y + 2.0).g > 150)
}

// No test can read a canvas's words, and fonts differ. But a third digit takes room in any of them.
test "a tag's figure gains its third digit just as the strain reaches 100%" {
  // These are at 99%, 100% and 117%.
  [some(under), some(full), some(over)] =
    [450, 444, 380].map(reach_of_lettering) else panic("a tag is blank")
  expect full >= under + 3 and (over - full).abs() <= 1
}

test "the scissors on a half-grown leaf don't hide a tag's first digit" {
  tab = open_plot(Plot { stretches: [(0, 380)], leaves: [(2, 44)] })
  tab.click(css(".bar:nth-of-type(3)"))
  wait(1s)
  (x, y) = beside(0, to_tag)
  expect color_on_stage(tab, x - 19.0, y - 9.0) == warning_plate

  // The scissors' disk shows above the tag.
  expect color_on_stage(tab, x - 22.0, y - 45.0) == rgb(0xfffaee)
}

test "a long turnip's heels have their tags above the bottom of the canvas" {
  tab = open_plot(Plot { flesh: 17_000, swollen: [5, 6], stretches: [(5, 350), (6, 350)] })
  wait(1s)
  box = tab.bounding_box(css("canvas"))

  // The view has backed away to about 0.68 pixels a unit, and the tags are 82 units to each side.
  for across in [-56.0, 56.0] {
    column = List.filled_by(
      40,
      up => tab.color_at(css("canvas"), box.width / 2.0 + across, box.height - 1.0 - F64(up)),
    )
    expect column.find_where(color => color == warning_plate) is some(up) and up > 2
  }
}

test "each of the twelve patches shows its own crack" {
  cracked: List<Int> = each([0, 2, 4, 6, 8, 10], [1, 3, 5, 7, 9, 11])
  tab = open_plot(Plot { cracked })
  wait(1s)
  gashes = List.filled_by(12, place => place).filter(place => {
    // A vein of sugar is drawn across each gash, so one point isn't enough.
    [-2.0, -10.0].any(outside => {
      (x, y) = beside(place, outside)
      color_on_stage(tab, x, y) == gash
    })
  })

  expect gashes == cracked
  expect tab.name_of(css("canvas")) == "A turnip of 360 kg, with 6 cracks"
}

test "a thinned leaf doesn't flutter over another patch's warning" {
  tab = open_plot(Plot { stretches: [(0, 400)] })
  tab.set_frame_rate(10)
  tab.click("Left belly: 45%")
  tab.click("Thin its leaf")
  (x, y) = beside(0, to_tag)
  for _ in 0..10 {
    wait(100ms)
    expect color_on_stage(tab, x, y - 9.0) == warning_plate
  }
}

test "six cracks in one night each have their own spray" {
  splits: List<Int> = [0, 1, 4, 6, 9, 11]
  tab = open_plot(Plot { stretches: splits.map(place => (place, 400)) })
  wait(2s)
  tab.set_frame_rate(100)
  wait(200ms)
  tab.click("Let it split")

  // In its first frame, a spray is still in one spot on the outline.
  wait(10ms)
  sprays = List.filled_by(12, place => place).filter(place => {
    (x, y) = beside(place, 1.0)
    color_on_stage(tab, x, y) == rgb(0xfff3c4)
  })

  expect sprays == splits
}
