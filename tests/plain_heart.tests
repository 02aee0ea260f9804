// A whole Heart against a slow model of it, while every call is made at random.
import glowheart { Cell, Heard, Heart, Leads, Mark, Note, Settings, Spot, spots_of }
import random
import ../src/plain { PlainTissue, any_cell }
import ../src/plain_pacer { PlainPacer, any_settings, beat_ms }

data PlainHeart {
  tissue: PlainTissue = PlainTissue {},
  nodes: Map<Spot, PlainNode> = Map(),
  implant: (PlainPacer, Leads)? = none,
  touched: List<Spot> = [],
  notes: List<Note> = [],
}

data PlainNode { rate: Int, due_at: Int }

fn PlainHeart.tick(edit self) -> List<Mark> {
  @tissue.step()
  now = @tissue.now
  for spot in replace(edit @touched, []) { _ = @tissue.stimulate(spot) }
  for spot, node in @nodes {
    if node.due_at == now { _ = @tissue.stimulate(spot) }
  }

  var notes = replace(edit @notes, [])
  if edit @implant is some(implant) { notes.append(pace(edit implant.0, implant.1, edit @tissue)) }

  for spot, edit node in @nodes {
    if node.due_at == now or @tissue.has_just_fired(spot) { node.due_at = now + beat_ms(node.rate) }
  }

  notes.map(note => Mark { at_ms: now, note })
}

fn pace(edit pacer: PlainPacer, leads: Leads, edit tissue: PlainTissue) -> List<Note> {
  response = pacer.tick(Heard {
    atrium: tissue.has_just_fired(leads.atrium),
    ventricle: tissue.has_just_fired(leads.ventricle),
  })

  var notes = List<Note>()
  if response.atrium == :sensed { notes.push(:atrium_sensed) }
  if response.atrium == :echo { notes.push(:atrium_echo) }
  if response.atrium == :paced {
    notes.push(if tissue.stimulate(leads.atrium) { :atrium_paced } else { :atrium_pulse_lost })
  }

  if response.turn == :race { notes.push(:race_began) }
  if response.turn == :calm { notes.push(:race_ended) }
  if response.ventricle == :sensed { notes.push(:ventricle_sensed) }
  if response.ventricle == :paced {
    has_fired = tissue.stimulate(leads.ventricle)
    notes.push(if has_fired { :ventricle_paced } else { :ventricle_pulse_lost })
  }

  notes
}

// These lie across the corner where four tiles meet.
const corner = spots_of("###\n###\n###", '#').map(spot => Spot { x: spot.x + 62, y: spot.y + 7 })

fn any_spot(edit rng: random.Rng) -> Spot { corner[rng.below(corner.size)] }

// One in four may rest for longer than the pacer's beat.
fn corner_cell(edit rng: random.Rng) -> Cell {
  longest_rest_ms = if rng.below(4) == 0 { 150 } else { 25 }
  any_cell(edit rng, 6, longest_rest_ms)
}

// Makes the same call on both.
fn make_any_call(edit heart: Heart, edit model: PlainHeart, edit rng: random.Rng) {
  spot = any_spot(edit rng)
  spots = List.filled_by(rng.below(3), _ => any_spot(edit rng))
  match rng.below(19) {
    0 => {
      heart.block(spots)
      for blocked in spots { model.tissue.set_blocked(blocked, true) }
      model.notes.push(:blocked)
    }
    1 | 2 => {
      heart.unblock(spots)
      for opened in spots { model.tissue.set_blocked(opened, false) }
      model.notes.push(:unblocked)
    }
    3 => {
      heart.erase(spots)
      for erased in spots { model.tissue.draw(erased, none) }
    }
    4..=6 => {
      cell = corner_cell(edit rng)
      heart.draw(spots, cell)
      for drawn in spots { model.tissue.draw(drawn, cell) }
    }
    7 | 8 => {
      heart.touch(spot)
      model.touched.push(spot)
      model.notes.push(:touched)
    }
    9 => {
      rate = 500 + rng.below(3000)
      heart.set_node(spot, rate)
      due_at = model.tissue.now + beat_ms(rate)
      model.nodes[spot] = PlainNode {
        rate,
        due_at: min(due_at, model.nodes.get(spot)?.due_at else due_at),
      }
    }
    10..=12 => {
      heart.remove_node(spot)
      _ = model.nodes.swap_remove(spot)
    }
    13 => {
      heart.stop_pacer()
      if model.implant.take() is not none { model.notes.push(:pacer_off) }
    }
    14 | 15 => {
      leads = Leads { atrium: spot, ventricle: any_spot(edit rng) }
      start_pacer(edit heart, edit model, leads, any_settings(edit rng, 1000))
    }
    else => if model.implant is some((_, leads)) {
      start_pacer(edit heart, edit model, leads, any_settings(edit rng, 1000))
    }
  }
}

fn start_pacer(edit heart: Heart, edit model: PlainHeart, leads: Leads, settings: Settings) {
  if leads.atrium == leads.ventricle {
    expect heart.start_pacer(leads, settings) fails glowheart.LeadsTogether {}
    return
  }

  heart.start_pacer(leads, settings)
  if edit model.implant is some(implant) and implant.1 == leads {
    implant.0.settings = settings
    model.notes.push(:pacer_set)
  } else {
    model.implant = (PlainPacer { settings }, leads)
    model.notes.push(:pacer_on)
  }
}

test "a heart's marks, cells and lamps agree with a plain model" (seed: u32) {
  var rng = random.new(seed), heart = Heart.new(65, 10), model = PlainHeart {}
  for spot in corner {
    cell = corner_cell(edit rng)
    heart.draw([spot], cell)
    model.tissue.draw(spot, cell)
  }

  for _ in 0..120 {
    make_any_call(edit heart, edit model, edit rng)
    ms = rng.below(25)
    var marks = List<Mark>()
    for _ in 0..ms { marks.append(model.tick()) }
    expect heart.advance(ms).marks == marks
    expect heart.now_ms == model.tissue.now
    expect heart.pacer()?.settings == model.implant.map(implant => implant.0.settings)
    expect heart.pacer().map(pacer => pacer.is_racing())
      == model.implant.map(implant => implant.0.racing_since is not none)

    frame = heart.frame()
    for spot in corner {
      expect heart.phase(spot) == model.tissue.phase(spot)
      expect Int(frame.brightness_at(spot)) == model.tissue.brightness(spot)
    }
  }
}
