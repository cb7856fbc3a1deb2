// The end of a year: the judges' verdict, and the choice of next year's seed.
import icons { Icon }
import ../play
import ../press { press_of }
import ../rules/game { Harvest }
import ../rules/rope { Rope }
import ../rules/seed { top_grade }
import ../rules/sister { Virtue }
import ../words { who_won }

pub view Verdict(harvest: Harvest, rope: Rope) {
  live prize = harvest.prize()
  live pets = rope.line().count(helper => helper.is_pet)
  live people = (harvest.helpers - @pets).with_noun("relative", "relatives")
  live crew = if @pets == 0 { @people } else { "{@people} and {@pets.with_noun("pet", "pets")}" }
  live skin = if harvest.cracks == 0 {
    "not a crack on it"
  } else {
    harvest.cracks.with_noun("crack", "cracks")
  }

  <section id="verdict" class="leaflet verdict" tabindex="-1" aria-label="Verdict">
    <div class="rosette prize-{@prize.name}"><Icon name={icons.award}/></div>
    <div>
      <h2>{@prize.label}</h2>
      if harvest.standing is some(standing) {
        <div class="placing">
          "Place {standing.rank}, with a score of {standing.score.with_commas()}. "
          {who_won(play.lineup.winners())}
        </div>
      }
      <p>"It took {@crew}, and came up with {@skin}."</p>
    </div>
  </section>
}

pub view NextSeed() {
  live pods = play.garden.sister.pods()
  live gains = Virtue.all.filter(virtue => play.game.next_seed(virtue) != play.garden.seed)

  <section class="leaflet next-seed" aria-label="Next year's seed">
    <h2>"Next year's seed"</h2>
    if play.garden.seed.is_perfect() {
      ripened = if @pods == 0 { "no pods" } else { @pods.with_noun("pod", "pods") }
      <p>"The sister plant ripened {ripened}, but the seed is as good as it gets."</p>
    } else if @pods == 0 {
      <p>"The sister plant ripened no pods, so her seed is no better than this year's."</p>
    } else {
      <p>
        "The sister plant ripened {@pods.with_noun("pod", "pods")}. Each makes her seed a grade better, "
        "up to grade {top_grade}."
      </p>
    }
    if @gains.is_empty() { <SeedButton virtue={:vigor} label="Sow her seed"/> }
    for virtue in @gains { <SeedButton virtue={virtue} label={offer_of(virtue)}/> }
  </section>
}

table offer_of(virtue: Virtue) -> Str {
  :vigor      => "Sow for vigor: more sugar"
  :suppleness => "Sow for suppleness: more stretch"
}

view SeedButton(virtue: Virtue, label: Str) {
  live seed = play.game.next_seed(virtue)
  live grades = "Vigor {@seed.vigor}, suppleness {@seed.suppleness}"

  <button
    class="chore"
    aria-label={label}
    aria-description={@grades}
    on.click={play.sow(virtue, press_of(event))}
  >
    <Icon name={icons.sprout}/>
    <span>{label}<small>{@grades}</small></span>
  </button>
}
