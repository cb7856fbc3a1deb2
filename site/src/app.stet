import ./advice { advice_on }
import ./forecast { Forecast }
import ./panel/summer { SummerPanel }
import ./play
import ./rules/chore { chores_a_day }
import ./rules/weather { summer_days }
import ./stage { Stage }

view Page() {
  <main class="game">
    <header class="masthead">
      <hgroup>
        <h1>"The Enormous Turnip"</h1>
        <p class="date">"Day {play.garden.day + 1} of {summer_days}"</p>
      </hgroup>
      <Forecast/>
    </header>
    <Stage/>
    <Speech/>
    <aside class="panel">
      <SummerPanel/>
    </aside>
  </main>
}

view Speech() {
  live has_time = play.game.chores.size < chores_a_day

  <p class="speech" class.alarming={not play.splits.is_empty()} role="status">
    <strong>"Grandpa"</strong>
    <span>{advice_on(play.garden, @has_time, play.fresh_cracks)}</span>
  </p>
}
