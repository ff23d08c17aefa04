// The first screen: what the game is, and which night to play.
import ./choice { highest_number }
import ./help { HowToPlay }
import ./link
import ./past_nights { PastNights }
import ./records
import ./screens
import ./second_click
import ./weather { Weather }

pub view Evening() {
  var shows_help = false
  var shows_past = false

  <section class="evening">
    if link.is_damaged {
      <p class="damaged" role="alert">
        "That link is damaged, so its night can’t be shown. Ask for it again, or play one of your own."
      </p>
    }
    <div>
      <h1>"Attic in the Rain"</h1>
      <p>
        "The power is out and the roof is leaking. Find the drips by ear, and put something under them. Each pot’s note climbs as it fills."
      </p>
    </div>
    <div class="choice"><Storms/><Number/></div>
    <div class="begin">
      <button class="primary" autofocus on.click={click_begin(event)}>"Begin the night"</button>
      <button on.click={@shows_help = true}>"How to play"</button>
      <button on.click={@shows_past = true}>"Past nights"</button>
      <small>"Three minutes. Best with headphones."</small>
    </div>
  </section>
  if @shows_help { <HowToPlay on.close={@shows_help = false}/> }
  if @shows_past { <PastNights on.close={@shows_past = false}/> }
}

fn click_begin(click: PointerEvent) {
  second_click.ignore_after(click)
  screens.begin_night()
}

view Storms() {
  <div class="nights" role="group" aria-label="Tonight’s weather">
    for forecast in Weather.all {
      <button
        aria-label={forecast.title}
        aria-pressed={screens.chosen.weather == forecast}
        on.click={screens.choose(forecast)}
      >
        <strong>{forecast.title}</strong>
        <small>"{forecast.leak_count} leaks"</small>
        if records.best(forecast) is some(percent) {
          <small class="best">"Best: {percent}% dry"</small>
        }
      </button>
    }
  </div>
}

view Number() {
  live is_wrong = screens.chosen.number() is none

  <form on.submit={screens.begin_night()}>
    <label>
      "Night number"
      <input
        inputmode="numeric"
        autocomplete="off"
        aria-invalid={@is_wrong}
        aria-describedby="about-number"
        value={screens.chosen.typed}
        on.input={screens.type_number(value)}
      />
    </label>
    <small id="about-number" aria-live="polite" class.danger={@is_wrong}>
      if @is_wrong {
        "Type a whole number from 1 to {highest_number}."
      } else if screens.chosen.target is some(percent) {
        <strong class="target">"{percent}% to beat"</strong>
      } else {
        "The storm and the number settle the leaks."
      }
    </small>
  </form>
}
