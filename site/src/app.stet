import ./forecast { Forecast }
import ./panel/summer { SummerPanel }
import ./play
import ./rules/weather { summer_days }
import ./stage { Stage }

view Page() {
  <main class="game">
    <header class="masthead">
      <hgroup>
        <h1>"The Enormous Turnip"</h1>
        <p class="date">"Day {play.garden.day + 1} of {summer_days}"</p>
      </hgroup>
      <Forecast/>
    </header>
    <Stage/>
    <aside class="panel">
      <SummerPanel/>
    </aside>
  </main>
}
