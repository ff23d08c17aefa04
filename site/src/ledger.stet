// Where every drop of the night is.
import ./attic { Attic }

pub view Ledger(water: Attic) {
  live tally = water.tally()

  <dl class="ledger">
    <Entry label="drops of rain" drops={water.rained}/>
    <Entry label="on the roof" drops={@tally.on_roof}/>
    <Entry label="in vessels" drops={@tally.in_vessels}/>
    <Entry label="poured away" drops={@tally.poured}/>
    <Entry label="on the floor" drops={@tally.on_floor}/>
  </dl>
}

view Entry(label: Str, drops: Int) {
  <div><dt>{label}</dt><dd>{drops.with_commas()}</dd></div>
}
