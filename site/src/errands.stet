// What each of the four errands does when its turn comes, and when it's refused.
part of night

fn Night.run_errand(edit self, errand: Errand) -> Event {
  proved require @walker.has_arrived()
  proved require errand != :pour or @held_water() is none or @walker.goal == @weather.window

  // It's done whenever it can be, right where the walker stands.
  spec here = old @walker.goal
  claim errand_of(result.what) == errand and result.bay == here and result.at_ms == @elapsed_ms
  claim if errand == :swap {
    @attic.held == old @attic.spots[here].vessel and @attic.spots[here].vessel == old @attic.held
  }

  claim if errand == :mend {
    (@roof.boards[here] == :patched) == old @roof.can_patch(here)
  }

  claim if errand == :pour and @attic.held is some(vessel) { vessel.level == 0 }

  // A tip is from the vessel that's carried into the one that stands here, and neither moves.
  spec has_water = old @attic.held is some(vessel) and vessel.level > 0
  spec has_target = old @attic.spots[here].vessel is not none
  claim (result.what is :tipped(_)) == (errand == :tip and has_water and has_target)
  claim if errand == :tip { (result.what == :refused(:nothing_to_tip)) == not has_water }
  claim if result.what is :tipped(tip) {
    old @attic.held == tip.from
      and @attic.held == Vessel { kind: tip.from.kind }
      and @attic.spots[here].vessel == tip.into
      and (tip.spilled == 0 or tip.into.level == tip.into.kind.capacity())
  }

  claim if result.what is :patched(outlet) { outlet == @roof.outlet(here) }

  // Nothing else is, and a refusal changes nothing.
  claim if result.what is :refused(_) { self == old self }
  claim identical(self, Night { ..old self, attic: @attic, roof: @roof })
  claim errand == :mend or identical(@roof, old @roof)
  claim roof.differ_only_at(here, old @roof, @roof)
  claim every bay in 0..bay_count {
    keeps_vessel(bay, old @attic, @attic) or (errand == :swap and bay == here)
  }

  claim every bay in 0..bay_count { bay == here or @attic.spots[bay] == old @attic.spots[bay] }
  claim errand == :tip or @attic.spots[here].spilled == old @attic.spots[here].spilled
  claim @attic.poured == old @attic.poured or (errand == :pour and here == @weather.window)
  claim @attic.drops == old @attic.drops and @attic.rained == old @attic.rained
  claim account.add_up([result], old @attic, @attic)
  claim account.give_true_levels([result], old @attic)

  bay = @walker.goal

  // Either vessel that the errand can name is the only one of its kind.
  prove every kind: Kind {
    (if @attic.held is some(item) and item.kind == kind { item.level == @attic.water_in(kind) })
      and (if @attic.spots[bay].vessel is some(item) and item.kind == kind {
        item.level == @attic.water_in(kind)
      })
  } by {
    attic.only_one_holds_it_all(@attic.spots, @attic.held, kind)
  }

  what = match errand {
    :swap => @swap(bay)
    :mend => @mend(bay)
    :pour => @pour()
    :tip => @tip(bay)
  }

  @event(bay, what)
}

fn Night.swap(edit self, bay: Bay) -> Happening {
  @attic.swap(bay)
  if @attic.held is some(vessel) { return :lifted(vessel) }
  :set_down(@attic.spots[bay].vessel else return :refused(:nothing_to_lift))
}

fn Night.mend(edit self, bay: Bay) -> Happening {
  if @roof.downhill(bay) is none { return :refused(:low_point) }
  match @roof.boards[bay] {
    :sound => :refused(:no_hole)
    :holed if @roof.spare_patches() == 0 => :refused(:no_patches)
    :holed => {
      @roof.patch(bay)
      :patched(@roof.outlet(bay))
    }
    :patched => {
      @roof.pry_off(bay)
      :pried_off
    }
  }
}

fn Night.pour(edit self) -> Happening {
  emptied = @held_water() else return :refused(:nothing_to_pour)
  @attic.pour()
  :poured(emptied)
}

fn Night.tip(edit self, bay: Bay) -> Happening {
  if @held_water() is none { return :refused(:nothing_to_tip) }
  if @attic.spots[bay].vessel is none { return :refused(:nothing_to_tip_into) }
  :tipped(@attic.tip(bay))
}

pub fn Night.held_water(self) -> Vessel? {
  if @attic.held is some(vessel) and vessel.level > 0 { vessel } else { none }
}
