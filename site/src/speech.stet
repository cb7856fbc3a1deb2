// The line under the picture, which has Grandpa's advice or the news from the rope.
import ./advice { advice_on }
import ./memory
import ./play
import ./rules/rope { Rope }
import ./words { capitalized }

pub view Speech() {
  live said = match play.game.rope {
    some(rope) => on_the_rope(rope, play.call_helper.running)
    none => {
      has_time = play.game.chores_left() > 0
      ("Grandpa", advice_on(play.garden, has_time, memory.latest_news))
    }
  }

  <p class="speech" class.alarming={not play.splits.is_empty()} role="status">
    if @said.0 != "" { <strong>{@said.0}</strong> }
    <span>{@said.1}</span>
  </p>
}

// Who is speaking, which is nobody for the storyteller, and what they say.
fn on_the_rope(rope: Rope, is_heaving: Bool) -> (Text, Text) {
  newest = rope.line().last() else return ("", "And so the day came to pull up the turnip.")
  if is_heaving { return (capitalized(newest.mention), newest.remark) }
  if rope.is_out() {
    return ("", "{capitalized(newest.mention)} took hold, and out came the turnip!")
  }

  who = if rope.helpers == 1 { "He" } else { "They" }
  ("", "{who} pulled and pulled, but the turnip would not come out.")
}
