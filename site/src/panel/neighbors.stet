// How the player's turnip compares with the rivals'.
import ../fence { Fence }
import ../play
import ../rules/lineup { Lineup }

pub view Neighbors() {
  var is_open = false
  live is_judged = play.lineup.phase == :judged

  <div class="neighbors">
    if not @is_judged { <p>{position_in(play.lineup)}</p> }
    <button on.click={@is_open = true}>
      if @is_judged { "See the show" } else { "Over the fence" }
    </button>
  </div>
  if @is_open { <Fence on.close={@is_open = false}/> }
}

fn position_in(lineup: Lineup) -> Text {
  (some(standing), some(lead)) =
    (lineup.players_standing(), lineup.lead()) else return "Your rivals are behind screens"

  if lead == 0 {
    return "Place {standing.rank}, level on score with the best rival"
  }

  side = if lead > 0 { "ahead of" } else { "behind" }
  "Place {standing.rank}, {lead.abs().with_commas()} {side} the best rival"
}
