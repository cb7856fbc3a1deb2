// The harvest. Helpers join one at a time, until together they can pull the turnip up.
import json { Json }
import ./family { Helper, helper_at }

// The limit is far beyond what a summer can grow.
pub type Kilos = Int where 0 <= it <= 1_000_000

// What the first few helpers can pull between them.
spec fn strength_of(count: Int) -> Int {
  named = count.clamp(0, Helper.all.size)
  Helper.all[..named].sum(helper => helper.strength) + (count - named) * Helper.cousin.strength
}

pub type Rope { pub readonly weight: Kilos, pub readonly grip: Kilos, pub readonly helpers: Size }
  claim @weight > 0
  // No shorter line of helpers would have been enough.
  claim every fewer in 0..@helpers { strength_of(fewer) < @weight + @grip }

pub Rope is Json

pub fn Rope.new(weight: Kilos, grip: Kilos) -> Rope {
  proved require weight > 0
  claim result.weight == weight and result.grip == grip and result.helpers == 0
  claim not result.is_out()

  Rope { weight, grip, helpers: 0 }
}

pub fn Rope.pull(self) -> Int {
  claim result == strength_of(@helpers)

  var total = 0
  for position in 0..@helpers { total += helper_at(position).strength }

  total
}

pub fn Rope.is_out(self) -> Bool {
  claim result == (strength_of(@helpers) >= @weight + @grip)

  @pull() >= @weight + @grip
}

pub fn Rope.next_helper(self) -> Helper {
  claim result.strength == strength_of(@helpers + 1) - strength_of(@helpers)

  helper_at(@helpers)
}

pub fn Rope.line(self) -> List<Helper> {
  // Each helper who is listed has the strength that their joining added to the pull.
  claim result.size == @helpers
  claim every position, helper in result {
    helper.strength == strength_of(position + 1) - strength_of(position)
  }

  List.filled_by(@helpers, helper_at)
}

pub fn Rope.call_helper(edit self) {
  claim @weight == old @weight and @grip == old @grip
  claim if old @is_out() { identical(self, old self) } else { @helpers == old @helpers + 1 }

  // Every helper adds something, so no turnip is stuck for good.
  claim old @is_out() or @pull() > old @pull()

  if @is_out() { return }
  @helpers += 1
}
