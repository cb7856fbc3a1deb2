// The panel beside the picture, while the turnip is growing.
import icons { Icon }
import ../play
import ../press { press_of }
import ../words { in_kilos }
import ./chores { ChoreCard }
import ./neighbors { Neighbors }
import ./skin { SkinCard }

pub view SummerPanel() {
  <Figures/>
  <SkinCard/>
  <ChoreCard/>
  if play.garden.is_over() {
    <div class="pace">
      <button id="onward" class="big primary" on.click={play.begin_harvest(press_of(event))}>
        "Fetch the rope"
      </button>
    </div>
  } else {
    <Pace/>
  }
  <Neighbors/>
}

view Figures() {
  live wetness = play.garden.bed.wetness(play.garden.sky())

  <dl class="figures">
    <div><dt>"Weight"</dt><dd class="weight">{in_kilos(play.garden.kilos())}</dd></div>
    <div><dt>"Soil water"</dt><dd class="wetness">"{@wetness}%"</dd></div>
    <div><dt>"Cracks"</dt><dd class="cracks">{play.garden.cracks()}</dd></div>
  </dl>
}

view Pace() {
  <div class="pace">
    // The buttons aren't disabled during a warning's pause, since they would lose the focus.
    <button
      id="onward"
      class="big primary"
      class.alarming={not play.splits.is_empty()}
      aria-disabled={not play.can_pass_day}
      on.click={play.pass_day(press_of(event))}
    >
      if play.splits.is_empty() { "Next day" } else { "Let it split" }
      <Icon name={icons.arrow_right}/>
    </button>
    <button
      class="big grandma"
      aria-disabled={not play.can_pass_day}
      on.click={play.ask_grandma(press_of(event))}
    >
      "Ask Grandma"
    </button>
  </div>
}
