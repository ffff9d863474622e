// Runs generated histories of a machine, and compares them with a model that knows nothing of
// sectors or marks. A cut may or may not let its call take effect, so the model keeps every state
// that the machine could be in, and each boot has to fit one of them.

import ../flash { Flash, Interrupted, sector_size }
import ../fwswap { DownloadError, boot, confirm, stage }
import ../image { Damage }
import ../simulator { Chip, Cut, Tear }
import ./helpers { layout }

// An image has a letter for each sector. With so few letters, images often share sectors.
type Letter = blank | zeros | stripes
type Letters = List<Letter> where 1 <= it.size <= 4
data Outage { after: Int, tear: Tear, seed: u64 } where 0 <= after <= 40

// One spell of running: the boots that lose power, a boot that doesn't, and what the firmware does.
data Spell {
  outages: List<Outage>,
  confirms: Bool,
  update: Letters?,
  is_update_damaged: Bool,
  last_outage: Outage?,
}

// `waiting` gets a trial at the next boot, and `on_trial` is having one.
data State { trusted: List<u8>, waiting: List<u8>? = none, on_trial: List<u8>? = none }

fn image_of(letters: Letters, version: u32) -> List<u8> {
  fills: [u8; 3] = [0xff, 0, 0x5a]
  bytes = letters.flat_map(letter => List.filled(sector_size, fills[Int(letter)]))
  image.pack(version, bytes[image.header_size..bytes.size - Int(version % 2)])
}

fn cut_of(outage: Outage) -> Cut {
  Cut { after: outage.after, tear: outage.tear, seed: outage.seed }
}

fn after_boot(state: State) -> State { State { trusted: state.trusted, on_trial: state.waiting } }

fn running(state: State) -> List<u8> { state.on_trial else state.trusted }

// Takes a step that surely happened, or that a cut may have stopped.
fn advance(edit states: List<State>, is_sure: Bool, step: fn(State) -> State) {
  var next = if is_sure { List<State>() } else { copy states }
  for state in states { next.push_unique(step(state)) }
  states = next
}

test "every boot runs what the model allows" (first: Letters, spells: List<Spell>)
    with Flash = Chip(layout, image_of(first, 0)) {
  var states: List<State> = [State { trusted: image_of(first, 0) }]
  for number, spell in spells {
    for outage in spell.outages {
      Flash.plug_in(cut_of(outage))
      _ = boot(layout) catch Interrupted(_) {}
      advance(edit states, Flash.has_power, state => after_boot(state))
    }

    Flash.plug_in()
    started = boot(layout)
    is_trial = started.status == :on_trial
    advance(edit states, true, state => after_boot(state))
    states.retain(state => {
      running(state) == Flash.slot(:running)[..started.image.size]
        and (state.on_trial is not none) == is_trial
    })

    expect not states.is_empty()
    if is_trial {
      expect states.any(state => Flash.slot(:spare).starts_with(state.trusted))
    }

    Flash.plug_in(spell.last_outage.map(outage => cut_of(outage)))
    if spell.confirms {
      confirm(layout) catch Interrupted(_) {}
      advance(edit states, Flash.has_power, state => State { trusted: running(state) })
    }

    letters = spell.update else continue
    if not Flash.has_power { continue }
    var update = image_of(letters, u32(number + 1))
    if is_trial and not spell.confirms {
      expect stage(layout, update) fails DownloadError.busy
    } else if spell.is_update_damaged {
      update[update.size - 1] ^= 4
      expect stage(layout, update) fails Damage.wrong_checksum | Interrupted(_)
    } else {
      _ = stage(layout, update) catch Interrupted(_) {}
      advance(edit states, Flash.has_power, state => State { ..state, waiting: copy update })
    }
  }
}
