// The first screen: what the game is, and which night to play.
import ./game
import ./help { HowToPlay }
import ./records
import ./weather { Weather }

pub view Evening() {
  var shows_help = false

  <section class="evening">
    <div>
      <h1>"Attic in the Rain"</h1>
      <p>
        "The power is out and the roof is leaking. Find the drips by ear, and put something under them. Each pot’s note climbs as it fills."
      </p>
    </div>
    <div class="nights" role="group" aria-label="Tonight’s weather">
      for forecast in Weather.all {
        <button
          aria-label={forecast.title}
          aria-pressed={game.tonight.weather == forecast}
          on.click={game.choose(forecast)}
        >
          <strong>{forecast.title}</strong>
          <small>"{forecast.leak_count} leaks"</small>
          if records.best(forecast) is some(percent) {
            <small class="best">"Best: {percent}% dry"</small>
          }
        </button>
      }
    </div>
    <div class="begin">
      <button class="primary" autofocus on.click={game.play()}>"Begin the night"</button>
      <button on.click={@shows_help = true}>"How to play"</button>
      <small>"Three minutes. Best with headphones."</small>
    </div>
  </section>
  if @shows_help { <HowToPlay on.close={@shows_help = false}/> }
}
