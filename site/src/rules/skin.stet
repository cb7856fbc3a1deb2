// One patch of the turnip's outline: the flesh that swells, and the skin that has to keep pace.
// Lengths are measured from the turnip's middle, in tenths of a millimeter.
import json { Json }

pub const seedling_radius = 1500
pub const fastest_growth = 2000
pub const stiffest = 350
pub const supplest = 1600

// How far the flesh can get ahead of the skin before the skin splits.
pub type Stretch = Int where stiffest <= it <= supplest
pub type Growth = Int where 0 <= it <= fastest_growth

pub type Patch {
  pub readonly flesh: Int,
  // The size that the skin would have if nothing pushed on it.
  pub readonly skin: Int,
  pub readonly stretch: Stretch,
  pub readonly is_cracked: Bool,
}
  // Skin never holds more than it can stretch.
  claim seedling_radius <= @skin <= @flesh <= @skin + @stretch

pub Patch is Json

pub fn Patch.new(stretch: Stretch) -> Patch {
  claim not result.is_cracked

  Patch { flesh: seedling_radius, skin: seedling_radius, stretch, is_cracked: false }
}

// The strain after this much more growth, as a percentage of what the skin can stretch. It's
// rounded up, so that a patch that's about to split never reads 100.
pub fn Patch.strain_after(self, growth: Growth) -> Int {
  spec gap = @flesh + growth - @skin
  claim (result - 1) * @stretch < gap * 100 <= result * @stretch
  claim (result > 100) == (gap > @stretch)

  ((@flesh + growth - @skin) * 100 + @stretch - 1) / @stretch
}

// The patch a day later. It swells against the skin that it had in the morning. Overnight the skin
// closes a third of the gap, and the day's weather leaves it with a new stretch.
pub fn Patch.after_day(self, growth: Growth, stretch: Stretch) -> Patch {
  claim result.flesh == @flesh + growth and result.stretch == stretch
  claim result.is_cracked == (@is_cracked or result.flesh - @skin > @stretch)

  // However much the skin stiffens, it takes growth to split it.
  claim if growth == 0 { result.is_cracked == @is_cracked }

  // Skin never shrinks, which would store up strain that no growth had caused.
  claim result.skin >= @skin

  flesh = @flesh + growth
  gap = flesh - @skin
  if @is_cracked or gap > @stretch {
    return Patch { flesh, skin: flesh, stretch, is_cracked: true }
  }

  // Skin that stiffens while it's taut sets at the size that it has been pulled to.
  Patch { flesh, skin: flesh - min(gap * 2 / 3, stretch), stretch, is_cracked: false }
}
