// What each helper and rival looks like, and where the helpers hold the rope.
import browser
import ./animals { draw_cat, draw_dog, draw_donkey, draw_goat, draw_hen, draw_mouse, draw_pig }
import ./geometry { Point }
import ./pen { Pen }
import ./people { Hair, Outfit, Pose, draw_person, hands }
import ../rules/family { Helper }
import ../rules/lineup { Grower }

// The size scales the drawing. The room is how much of the line they take up, in centimeters.
pub data Build { size: F64 = 1.0, room: F64 = 64.0, hold: Point = hands }

pub table build_of(helper: Helper) -> Build {
  :grandma      => Build { size: 0.93 }
  :masha        => Build { size: 0.64, room: 52.0 }
  :pasha        => Build { size: 0.78, room: 56.0 }
  :uncle        => Build { size: 1.15, room: 74.0 }
  :great_granny => Build { size: 0.74, room: 56.0 }
  :dog          => Build { room: 76.0, hold: Point { x: -36.0, y: -43.0 } }
  :cat          => Build { room: 56.0, hold: Point { x: -21.0, y: -28.0 } }
  :mouse        => Build { room: 50.0, hold: Point { x: -16.0, y: -11.0 } }
  :goat         => Build { room: 78.0, hold: Point { x: -43.0, y: -65.0 } }
  :hen          => Build { room: 50.0, hold: Point { x: -24.0, y: -37.0 } }
  :pig          => Build { room: 82.0, hold: Point { x: -33.0, y: -27.0 } }
  :donkey       => Build { room: 112.0, hold: Point { x: -60.0, y: -82.0 } }
  else          => Build {}
}

// The position in the line tells one cousin from the next.
pub fn draw_helper(pen: Pen, helper: Helper, position: Int, pose: Pose) {
  match helper {
    :dog => draw_dog(pen, pose.effort)
    :cat => draw_cat(pen, pose.effort)
    :mouse => draw_mouse(pen, pose.effort)
    :goat => draw_goat(pen, pose.effort)
    :hen => draw_hen(pen, pose.effort)
    :pig => draw_pig(pen, pose.effort)
    :donkey => draw_donkey(pen, pose.effort)
    else => draw_person(pen, outfit_of(helper, position), pose)
  }
}

fn outfit_of(helper: Helper, position: Int) -> Outfit {
  match helper {
    :grandpa => Outfit { hair: :straw_hat, accent: "#86307f", coat: "#c8452f", below: "#3f5876" }
    :grandma => dress(:headscarf, "#d8392f", "#e9b949", "#2f6f8e")
    :masha => dress(:pigtails, "#e9a72c", "#fff3dc", "#d8392f")
    :uncle => Outfit { hair: :mustache, accent: "#33231b", coat: "#3f6fae", below: "#5b4636" }
    :aunt => dress(:bun, "#b5482a", "#86307f", "#2c6b58")
    :pasha => Outfit { hair: :cap, accent: "#2f7f9e", coat: "#f08a3c", below: "#4a4448" }
    :great_granny => dress(:bun, "#eeeaf0", "#6b5a8e", "#33293f")
    else => cousin_outfit(position)
  }
}

pub fn draw_grower(pen: Pen, grower: Grower, pose: Pose) {
  outfit = match grower {
    :player => outfit_of(:grandpa, 0)
    :rival(:ivan) => Outfit { hair: :cap, accent: "#4a4448", coat: "#2f7f9e", below: "#5b4636" }
    :rival(:vera) => dress(:headscarf, "#2c6b58", "#f08f9a", "#6b5a8e")
    :rival(:colonel) => Outfit {
      hair: :mustache,
      accent: "#eeeaf0",
      coat: "#5f6b35",
      below: "#a3282a",
    }
  }

  draw_person(pen, outfit, pose)
}

fn dress(hair: Hair, accent: Str, coat: Str, skirt: Str) -> Outfit {
  Outfit { hair, accent, coat, below: skirt, has_skirt: true }
}

const dyes: List<Text> = ["#2f7f9e", "#c8452f", "#e9b949", "#86307f", "#2c6b58"]

fn cousin_outfit(position: Int) -> Outfit {
  Outfit {
    hair: if position % 2 == 0 { :cap } else { :headscarf },
    accent: dyes[(position + 2) % dyes.size],
    coat: dyes[position % dyes.size],
    below: "#4a4448",
    has_skirt: position % 2 == 1,
  }
}
