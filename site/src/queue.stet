// The player's presses, which wait for the walk to end and then have their turns in order.
part of night

// Going somewhere else calls off all that's waiting.
pub fn Night.walk_to(edit self, bay: Bay) {
  claim @walker.goal == bay
  claim if bay == old @walker.goal { @waiting == old @waiting } else { @waiting.is_empty() }

  if bay != @walker.goal { @call_off() }
  @walker.head_for(bay)
}

pub fn Night.call_off(edit self) {
  claim @waiting.is_empty() and identical(@walker, old @walker)

  @waiting.clear()
}

// A step waits behind other presses, but not behind a walk.
pub fn Night.step(edit self, side: Side) {
  claim if (old @waiting).is_empty() {
    @waiting.is_empty() and @walker.goal == old @walker.after_step(side)
  } else {
    @waiting == old @waiting + [Press.step(side)] and identical(@walker, old @walker)
  }

  if @waiting.is_empty() { @walk_to(@walker.after_step(side)) } else { @waiting.push(:step(side)) }
}

pub fn Night.ask(edit self, errand: Errand) {
  claim @waiting == old @waiting + [Press.errand(errand)] and identical(@walker, old @walker)

  @waiting.push(:errand(errand))
}

// Gives the waiting presses their turns, until one of them begins a walk.
fn Night.take_turns(edit self) -> List<Event> {
  spec is_due = old @walker.has_arrived() and not (old @waiting).is_empty()
  claim is_due or (result.is_empty() and identical(self, old self))

  // It does its part of all that `advance` claims, and takes no time.
  claim terminates
  claim answered(result) + errands_in(@waiting) == errands_in(old @waiting)
  claim turns.only_errands_move_things(result, old self, self) and turns.were_in_reach(result, self)
  claim every event in result { event.at_ms == @elapsed_ms }
  claim @elapsed_ms == old @elapsed_ms and @walker.ms_from(0) == old @walker.ms_from(0)
  claim turns.wait_for_the_walk(old self, self)
    and turns.only_steps_and_pours_lead_on(result, old self, self)
  claim turns.lone_patch_is_not_refused(old self, self)
  claim @attic.drops == old @attic.drops and @attic.rained == old @attic.rained
  claim account.add_up(result, old @attic, @attic)
  claim account.give_true_levels(result, old @attic)

  var events = List<Event>()
  while @walker.has_arrived() and not @waiting.is_empty() {
    invariant account.add_up(events, old @attic, @attic)
    invariant account.give_true_levels(events, old @attic)

    // Water can only be poured out of the window, so that errand goes on waiting for the walk
    // there.
    if @waiting[0] == :errand(:pour) and @held_water() is not none {
      @walker.head_for(@weather.window)
      if not @walker.has_arrived() { break }
    }

    prove errands_in(@waiting) == errands_in([@waiting[0]]) + errands_in(@waiting[1..])
    match @waiting.remove(0) {
      :step(side) => @walker.head_for(@walker.after_step(side))
      :errand(errand) => {
        spec before_errand = @attic
        event = @run_errand(errand)
        proof account.join(events, [event], old @attic, before_errand)
        events.push(event)
      }
    }
  }

  events
}
