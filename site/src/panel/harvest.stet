// The panel beside the picture, while the family is on the rope.
import icons { Icon }
import ../play
import ../press { press_of }
import ../rules/rope { Rope }
import ../words { capitalized, in_kilos }
import ./neighbors { Neighbors }
import ./verdict { NextSeed, Verdict }

pub view HarvestPanel(rope: Rope) {
  <dl class="figures pulling">
    <div><dt>"Weight"</dt><dd class="weight">{in_kilos(rope.weight)}</dd></div>
    // Nobody knows how hard the ground is holding on until it lets go.
    <div>
      <dt>"Soil's grip"</dt>
      <dd>
        if play.harvest is none { "?" } else { {in_kilos(rope.grip)} }
      </dd>
    </div>
    <div><dt>"Pull"</dt><dd>{in_kilos(rope.pull())}</dd></div>
  </dl>
  if play.harvest is some(harvest) {
    <Verdict harvest={harvest} rope={rope}/>
  } else {
    <div class="pace">
      <button
        id="onward"
        class="big primary"
        aria-disabled={play.call_helper.running}
        on.click={play.call_helper(press_of(event))}
      >
        if play.call_helper.running {
          "Heave!"
        } else {
          <Icon name={icons.megaphone}/>
          "Call {rope.next_helper().mention}"
        }
      </button>
    </div>
  }
  <Neighbors/>
  if play.harvest is not none { <NextSeed/> }
  <RopeCard rope={rope}/>
}

view RopeCard(rope: Rope) {
  <section class="leaflet rope" aria-label="On the rope">
    <h2>"On the rope" <small>"It comes out when pull meets weight and grip"</small></h2>
    if rope.helpers == 0 { <p class="muted">"Nobody yet. How many will it take?"</p> }
    <ol follow={rope.helpers} tabindex="0" aria-label="Helpers">
      for position, helper in rope.line() key position {
        <li>
          <span>{capitalized(helper.mention)}</span><span>"+{in_kilos(helper.strength)}"</span>
        </li>
      }
    </ol>
  </section>
}
