// Runs generated histories of a machine, and compares them with a model that knows nothing of
// sectors or marks. A cut may or may not let its call take effect, so the model keeps every state
// that the machine could be in, and each boot has to fit one of them.

import ../flash { Flash, Interrupted, Slot, sector_size }
import ../fwswap { Boot, Download, DownloadError, NoFirmware, boot, clear_spare, confirm, stage }
import ../image { Damage }
import ../simulator { Chip, Cut, Tear }
import ./helpers { layout }

// An image has a letter for each sector. With so few letters, images often share sectors.
type Letter = blank | zeros | stripes
type Letters = List<Letter> where 1 <= it.size <= 4
type ChunkSize = Int where 0 <= it <= 2 * sector_size

// A cut may come anywhere in a swap of four sectors, which has 38 operations, or miss it.
data Outage { after: Int, tear: Tear, seed: u64 } where 0 <= after <= 40

// A bit that flips in one of a slot's sectors.
data Flip { slot: Slot, index: Int } where 0 <= index < 4

// One spell of running: the boots that lose power, a boot that doesn't, what the firmware does, and
// what happens to the chip before or after that.
data Spell {
  outages: List<Outage>,
  confirms: Bool,
  update: Letters?,
  chunk_sizes: List<ChunkSize>,
  is_update_damaged: Bool,
  clears: Bool,
  last_outage: Outage?,
  flip: Flip?,
  is_flip_early: Bool,
}

// `waiting` gets a trial at the next boot, and `on_trial` is having one. A damaged image is none.
data State { trusted: List<u8>?, waiting: List<u8>? = none, on_trial: List<u8>? = none }

fn image_of(letters: Letters, version: u32) -> List<u8> {
  fills: [u8; 3] = [0xff, 0, 0x5a]
  bytes = letters.flat_map(letter => List.filled(sector_size, fills[Int(letter)]))
  image.pack(version, bytes[image.header_size..bytes.size - Int(version % 2)])
}

fn cut_of(outage: Outage) -> Cut {
  Cut { after: outage.after, tear: outage.tear, seed: outage.seed }
}

fn after_boot(state: State) -> State {
  State { trusted: state.trusted else state.on_trial, on_trial: state.waiting }
}

fn after_flip(state: State, slot: Slot, at: Size) -> State {
  if state.on_trial is not none and slot == :running {
    State { ..state, on_trial: unless_hit(state.on_trial, at) }
  } else if state.on_trial is none and slot == :spare {
    State { ..state, waiting: unless_hit(state.waiting, at) }
  } else {
    State { ..state, trusted: unless_hit(state.trusted, at) }
  }
}

fn unless_hit(firmware: List<u8>?, at: Size) -> List<u8>? {
  bytes = try firmware
  if at < bytes.size { none } else { bytes }
}

fn running(state: State) -> List<u8>? { state.on_trial else state.trusted }

// Takes a step that surely happened, or that a cut may have stopped.
fn advance(edit states: List<State>, is_sure: Bool, step: fn(State) -> State) {
  var next = if is_sure { List<State>() } else { copy states }
  for state in states { next.push_unique(step(state)) }
  states = next
}

// Sends chunks of these sizes, and then the rest.
fn send(edit chip: Chip, update: [u8], chunk_sizes: [ChunkSize]) -> image.Image {
  with Flash = edit chip {
    if chunk_sizes.is_empty() { return stage(layout, update) }
    var download = Download.begin(layout), rest = update
    for size in chunk_sizes {
      chunk = rest.first_items(size)
      download.write(chunk)
      rest = rest[chunk.size..]
    }

    download.write(rest)
    download.finish()
  }
}

// Boots with no cut, and keeps the states that fit. Returns whether the boot was a trial.
fn check_boot(edit chip: Chip, edit states: List<State>) -> Bool {
  chip.plug_in()
  started: Boot? = with Flash = edit chip { boot(layout) } catch NoFirmware(_) { none }
  bytes = started.map(each => copy chip.slot(:running)[..each.image.size])
  is_trial = started?.status == :on_trial
  advance(edit states, true, state => after_boot(state))
  states.retain(state => running(state) == bytes and (state.on_trial is not none) == is_trial)
  expect not states.is_empty()
  if is_trial {
    expect states.any(state => chip.slot(:spare).starts_with(state.trusted else []))
  }

  is_trial
}

// Each spell has a byte of its own, so that one flip can't undo another.
fn hit(edit chip: Chip, edit states: List<State>, flip: Flip, spell_number: Size) {
  at = flip.index * sector_size + image.header_size + spell_number
  chip.damage(layout.sector(flip.slot, 0), at)
  advance(edit states, true, state => after_flip(state, flip.slot, at))
}

fn check_history(factory_image: List<u8>?, spells: [Spell]) {
  var chip = Chip(layout, factory_image else [])
  var states: List<State> = [State { trusted: factory_image }]
  for number, spell in spells {
    for outage in spell.outages {
      chip.plug_in(cut_of(outage))
      _ = with Flash = edit chip { boot(layout) } catch Interrupted(_) | NoFirmware(_) {}
      advance(edit states, chip.has_power, state => after_boot(state))
    }

    is_trial = check_boot(edit chip, edit states)
    if spell.is_flip_early and spell.flip is some(flip) {
      hit(edit chip, edit states, flip, number)
    }

    chip.plug_in(spell.last_outage.map(outage => cut_of(outage)))
    is_trial_damaged = is_trial and states.all(state => state.on_trial is none)
    if spell.confirms and is_trial_damaged {
      with Flash = edit chip { expect confirm(layout) fails Damage.wrong_checksum }
    } else if spell.confirms {
      with Flash = edit chip { confirm(layout) } catch Interrupted(_) {}
      advance(edit states, chip.has_power, state => State { trusted: running(state) })
    }

    is_busy = is_trial_damaged or (is_trial and not spell.confirms)
    if chip.has_power and spell.update is some(letters) {
      var update = image_of(letters, u32(number + 1))
      if is_busy {
        expect send(edit chip, update, spell.chunk_sizes) fails DownloadError.busy
      } else if spell.is_update_damaged {
        update[update.size - 1] ^= 4
        expect send(edit chip, update, spell.chunk_sizes) fails Damage.wrong_checksum
          | Interrupted(_)
      } else {
        _ = send(edit chip, update, spell.chunk_sizes) catch Interrupted(_) {}
        advance(edit states, chip.has_power, state => State { ..state, waiting: copy update })
      }
    }

    if chip.has_power and spell.clears {
      if is_busy {
        with Flash = edit chip { expect clear_spare(layout) fails DownloadError.busy }
      } else {
        _ = with Flash = edit chip { clear_spare(layout) } catch Interrupted(_) {}
        advance(edit states, chip.has_power, state => State { ..state, waiting: none })
      }
    }

    if not spell.is_flip_early and spell.flip is some(flip) {
      hit(edit chip, edit states, flip, number)
    }
  }
}

test "every boot runs what the model allows" (first: Letters, spells: List<Spell>) {
  check_history(
    image_of(first, 0),
    spells.map(spell => Spell { ..spell, clears: false, flip: none }),
  )
}

test "so does every boot of a chip that starts blank or has bits flip" (
  first: Letters?,
  spells: List<Spell>,
) {
  check_history(
    first.map(letters => image_of(letters, 0)),
    spells.map(spell => Spell { ..spell, clears: false }),
  )
}

// The tests above leave clearing out, so that more of their updates get a trial.
test "and of one whose spare slot is cleared" (first: Letters?, spells: List<Spell>) {
  check_history(first.map(letters => image_of(letters, 0)), spells)
}
