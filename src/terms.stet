// The terms that Heart's claims are written in. A change here changes what's proved.
part of glowheart

spec fn Heart.state(self, spot: Spot) -> State { @tissue.state(spot) }

spec fn Heart.has_all(self, spots: [Spot]) -> Bool {
  every spot in spots { 0 <= spot.x < @tissue.width and 0 <= spot.y < @tissue.height }
}

// Says whether these spots, and no others, have been drawn on since `before`.
spec fn Heart.is_redrawn(self, before: Heart, spots: [Spot], drawn: Cell?) -> Bool {
  every spot: Spot {
    @state(spot)
      == if spots.has(spot) { before.state(spot).redrawn(drawn) } else { before.state(spot) }
  }
}

// Says whether these spots, and no others, have been blocked or opened since `before`.
spec fn Heart.is_switched(self, before: Heart, pathway: [Spot], is_blocked: Bool) -> Bool {
  every spot: Spot {
    @state(spot)
      == if pathway.has(spot) {
        State { ..before.state(spot), is_blocked }
      } else {
        before.state(spot)
      }
  }
}

// Says whether a region is quiet, has nothing in it that could start a wave, and has only blocks
// and gaps around it.
spec fn Heart.is_cut_off(self, region: Set<Spot>) -> Bool {
  every inside: Spot {
    if region.has(inside) {
      not @state(inside).is_firing and not @may_start_wave(inside) and every outside: Spot {
        if are_neighbors(inside, outside) and not region.has(outside) {
          not @state(outside).conducts()
        }
      }
    }
  }
}

spec fn Heart.may_start_wave(self, spot: Spot) -> Bool {
  @touched.has(spot) or @has_lead(spot) or @nodes.has(spot)
}

spec fn Heart.has_lead(self, spot: Spot) -> Bool {
  @implant is some(implant) and (implant.leads.atrium == spot or implant.leads.ventricle == spot)
}

// The pacer, if it's running on just these leads.
spec fn Heart.pacer_on(self, leads: Leads) -> Pacer? {
  if @implant is some(implant) and implant.leads == leads { implant.pacer } else { none }
}

// Says whether `after` is what `Pacer.set` makes of `before`.
spec fn is_set_from(after: Pacer, before: Pacer, settings: Settings) -> Bool {
  var pacer = before
  pacer.set(settings) catch _ { return false }
  after == pacer
}

// The cell in the next millisecond, before the pacer has had its turn.
spec fn Heart.unpaced(self, spot: Spot) -> State {
  @state(spot)
    .aged()
    .stimulated_if(@tissue.is_reached(spot) or @touched.has(spot) or is_due(@nodes, spot))
}

// Says whether a node on this spot beats in the next millisecond.
spec fn is_due(nodes: Map<Spot, Node>, spot: Spot) -> Bool {
  nodes.get(spot) is some(node) and node.wait_ms == 1
}

// Says whether the pacer sends this spot a pulse in the next millisecond.
spec fn Heart.paces(self, spot: Spot) -> Bool {
  implant = @implant else return false
  leads = implant.leads
  is_pulsed(leads, implant.response(@unpaced(leads.atrium), @unpaced(leads.ventricle)), spot)
}

spec fn Heart.next_implant(self) -> Implant? {
  implant = @implant else return none
  implant.ticked(@unpaced(implant.leads.atrium), @unpaced(implant.leads.ventricle))
}

spec fn Heart.pacer_marks(self, at_ms: Int) -> [Mark] {
  implant = @implant else return []
  (atrium, ventricle) = (@unpaced(implant.leads.atrium), @unpaced(implant.leads.ventricle))
  marks_for(implant.response(atrium, ventricle), atrium, ventricle, at_ms)
}

// The pacer's next millisecond, given the cells under its leads.
spec fn Implant.response(self, atrium: State, ventricle: State) -> Response {
  var pacer = @pacer
  pacer.tick(Heard { atrium: atrium.has_just_fired, ventricle: ventricle.has_just_fired })
}

spec fn Implant.ticked(self, atrium: State, ventricle: State) -> Implant {
  var pacer = @pacer
  _ = pacer.tick(Heard { atrium: atrium.has_just_fired, ventricle: ventricle.has_just_fired })
  Implant { ..self, pacer }
}

spec fn is_pulsed(leads: Leads, response: Response, spot: Spot) -> Bool {
  (response.atrium == :paced and spot == leads.atrium)
    or (response.ventricle == :paced and spot == leads.ventricle)
}

// A pulse is marked as lost just when the cell under its lead can't fire.
spec fn marks_for(response: Response, atrium: State, ventricle: State, at_ms: Int) -> [Mark] {
  first: [Mark] = match response.atrium {
    none => []
    some(:sensed) => [Mark { at_ms, note: :atrium_sensed }]
    some(:echo) => [Mark { at_ms, note: :atrium_echo }]
    some(:paced) if atrium.can_fire() => [Mark { at_ms, note: :atrium_paced }]
    some(:paced) => [Mark { at_ms, note: :atrium_pulse_lost }]
  }

  second: [Mark] = match response.turn {
    none => []
    some(:race) => [Mark { at_ms, note: :race_began }]
    some(:calm) => [Mark { at_ms, note: :race_ended }]
  }

  third: [Mark] = match response.ventricle {
    none => []
    some(:sensed | :echo) => [Mark { at_ms, note: :ventricle_sensed }]
    some(:paced) if ventricle.can_fire() => [Mark { at_ms, note: :ventricle_paced }]
    some(:paced) => [Mark { at_ms, note: :ventricle_pulse_lost }]
  }

  first + second + third
}
