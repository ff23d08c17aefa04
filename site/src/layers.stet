// The picture of the attic, from the back wall to the front, whether it's played or watched.
import ./clutter
import ./crockery
import ./events { Event }
import ./figure { Figure }
import ./house
import ./night { Night }
import ./tempo { pulse_ms }
import ./water

// `recent` has the events that still leave a trace. The children are drawn over all that needs the
// candle, and under all that can be seen without it.
pub view Layers(tonight: Night, recent: [Event], children: view()) {
  live forecast = tonight.weather
  live now_ms = tonight.elapsed_ms
  live spots = tonight.attic.spots

  <house.Inside forecast={@forecast}/>
  <clutter.Clutter/>
  <crockery.Hollows/>
  <water.Holes rafters={tonight.roof}/>
  <water.Puddles spots={@spots}/>
  <Figure person={tonight.walker}>
    if tonight.attic.held is some(item) { <crockery.Picture item={item}/> }
  </Figure>
  <water.Drops
    drops={tonight.attic.drops}
    rafters={tonight.roof}
    progress={F64(@now_ms % pulse_ms) / F64(pulse_ms)}
  />
  <water.Vessels spots={@spots}/>
  <water.Sprays events={recent} now_ms={@now_ms}/>
  children()
  <house.Outside forecast={@forecast}/>
  <clutter.CatsEyes/>
  <water.Pours events={recent} now_ms={@now_ms}/>
}
