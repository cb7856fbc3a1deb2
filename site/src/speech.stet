// The line under the picture, which has Grandpa's advice or the news from the rope.
import ./advice { advice_on }
import ./memory
import ./play
import ./rules/rope { Rope }
import ./words { capitalized }

// The storyteller's lines have no speaker.
data Line { speaker: Text? = none, words: Text }

pub view Speech() {
  live line = match play.game.rope {
    some(rope) => on_the_rope(rope, play.call_helper.running)
    none => {
      has_time = play.game.chores_left() > 0
      Line { speaker: "Grandpa", words: advice_on(play.garden, has_time, memory.latest_news) }
    }
  }

  <p class="speech" class.alarming={not play.splits.is_empty()} role="status">
    if @line.speaker is some(speaker) { <strong>{speaker}</strong> }
    <span>{@line.words}</span>
  </p>
}

fn on_the_rope(rope: Rope, is_heaving: Bool) -> Line {
  newest = rope.line().last()
    else return Line { words: "And so the day came to pull up the turnip." }

  name = capitalized(newest.mention)
  if is_heaving { return Line { speaker: name, words: newest.remark } }
  if rope.is_out() {
    return Line { words: "{name} took hold, and out came the turnip!" }
  }

  who = if rope.helpers == 1 { "He" } else { "They" }
  Line { words: "{who} pulled and pulled, but the turnip would not come out." }
}
