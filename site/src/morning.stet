// The last screen: what the night did to the ceiling below.
import browser
import ./bedroom { Bedroom }
import ./ledger { Ledger }
import ./link
import ./lit_attic { LitAttic }
import ./mix
import ./replay { Replay }
import ./score { Score }
import ./screens { Source }
import ./speaker { Speaker }
import ./verdict

pub view Morning(past: Replay, source: Source) {
  var is_watching = false
  var needle_ms = 0
  live moment = past.at(@needle_ms)
  live percent = past.percent()

  // The player may still be clicking at the attic, so clicks are ignored as the morning fades in.
  var is_dawning = source is :played(_, _)

  var is_copied = false
  var uncopied: Text? = none

  action copy_link() {
    restart if running

    address = link.to(past.diary)
    @is_copied = await Clipboard.write(address)
    @uncopied = if @is_copied { none } else { address }
    await sleep(3s)
    @is_copied = false
  }

  task dawn {
    await sleep(1500ms)
    @is_dawning = false
  }

  task sing {
    for cue in mix.birdsong() {
      Speaker.play(cue)
      await sleep(900ms)
    }
  }

  <div class="morning light" class.dawning={@is_dawning}>
    if @is_watching {
      <LitAttic moment={@moment} events={past.events}/>
    } else {
      <Bedroom spots={past.morning.attic.spots}/>
    }
    <section class="verdict">
      <div>
        <p class="name">
          <span>"{past.diary.weather.title}, number {past.diary.number}"</span>
          if source == :shared { <strong>"A shared night"</strong> }
        </p>
        <h1 tabindex="-1" autofocus>{verdict.headline(@percent)}</h1>
        if source == :shared {
          <p>"{@percent}% of the rain was kept off the floor."</p>
        } else {
          <p>"You kept {@percent}% of the rain off the floor."</p>
        }
        if source is :played(some(target), _) {
          <p class="target">{verdict.against(target, @percent)}</p>
        }
        if source is :played(_, false) {
          <p class="unsaved" role="alert">
            "This browser wouldn’t save the night. Copy its link to keep it."
          </p>
        }
      </div>
      <Ledger water={if @is_watching { @moment.attic } else { past.morning.attic }}/>
      <div class="next">
        <button class="primary" on.click={screens.another_night(past.diary.weather)}>
          "Another night"
        </button>
        <button on.click={screens.try_again(past)}>"Try this night"</button>
        <button on.click={copy_link()}>"Copy link"</button>
        <small role="status">
          if @is_copied { "The link is copied." }
        </small>
      </div>
      if @uncopied is some(address) {
        <label>
          "This browser wouldn’t copy the link, so here it is to copy by hand."
          <input readonly autofocus value={address} on.mount={element.select()}/>
        </label>
      }
    </section>
    <Score
      events={past.events}
      is_shared={source == :shared}
      at_ms={edit @needle_ms}
      is_watching={edit @is_watching}
    />
  </div>
}
