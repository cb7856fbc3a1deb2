// How the player's turnip compares with the rivals'.
import ../play
import ../rules/lineup { Lineup }

pub view Neighbors() {
  <div class="neighbors">
    if play.lineup.phase != :judged { <p>{position_in(play.lineup)}</p> }
  </div>
}

fn position_in(lineup: Lineup) -> Text {
  (some(standing), some(lead)) =
    (lineup.standing(0), lineup.lead()) else return "Your rivals are behind screens"

  if lead == 0 {
    return "Place {standing.rank}, level on score with the best rival"
  }

  side = if lead > 0 { "ahead of" } else { "behind" }
  "Place {standing.rank}, {lead.abs().with_commas()} {side} the best rival"
}
