// The last screen: what the night did to the ceiling below.
import ./bedroom { Bedroom }
import ./game
import ./ledger { Ledger }
import ./mix
import ./replay { Replay }
import ./score { Score }
import ./speaker { Speaker }
import ./verdict

pub view Morning(past: Replay) {
  live water = past.morning.attic
  live percent = past.percent()

  // The player may still be clicking at the attic, so clicks are ignored as the morning fades in.
  var is_dawning = true

  task dawn {
    await sleep(1500ms)
    @is_dawning = false
  }

  task sing {
    for cue in mix.birdsong() {
      Speaker.play(cue)
      await sleep(900ms)
    }
  }

  <div class="morning light" class.dawning={@is_dawning}>
    <Bedroom spots={@water.spots}/>
    <section class="verdict">
      <div>
        <p class="name">"{past.diary.weather.title}, number {past.diary.number}"</p>
        <h1 tabindex="-1" autofocus>{verdict.headline(@percent)}</h1>
        <p>"You kept {@percent}% of the rain off the floor."</p>
        if game.chosen.target is some(target) {
          <p class="target">{verdict.against(target, @percent)}</p>
        }
      </div>
      <Ledger water={@water}/>
      <div class="next">
        <button class="primary" on.click={game.another_night(past.diary.weather)}>
          "Another night"
        </button>
        <button on.click={game.try_again(past)}>"Try this night"</button>
      </div>
    </section>
    <Score events={past.events}/>
  </div>
}
