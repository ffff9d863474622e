// Helpers that cut the power.

import ../flash { Flash, Interrupted }
import ../fwswap { DownloadError, NoFirmware, boot }
import ../image { Damage }
import ../simulator { Chip, Cut, Tear }

// Has a boot lose power, and then puts the power back on.
pub fn cut_boot(edit chip: Chip, cut: Cut) {
  layout = chip.layout
  chip.plug_in(cut)
  with Flash = edit chip { expect boot(layout) fails Interrupted {} }
  chip.plug_in()
}

// A chip after one or more cuts, and whether any of them was in its work's last operation.
pub data Outcome { chip: Chip, was_last: Bool }

// Returns what's left by a cut in each write and erase of `work`, with the power back on.
pub fn every_cut(
  start: Chip,
  tear: Tear,
  work: fn(edit Chip) fails Damage | DownloadError | NoFirmware | Interrupted,
) -> List<Outcome> {
  var whole = copy start
  work(edit whole)
  operations = whole.operations - start.operations
  List.filled_by(operations, after => {
    var chip = copy start
    chip.plug_in(Cut { after, tear, seed: u64(start.operations + after) })
    expect work(edit chip) fails Interrupted {}
    chip.plug_in()
    Outcome { chip, was_last: after == operations - 1 }
  })
}

// Returns those, and also what's left by a second cut when the work is tried again.
pub fn one_or_two_cuts(
  start: Chip,
  tear: Tear,
  work: fn(edit Chip) fails Damage | DownloadError | NoFirmware | Interrupted,
) -> List<Outcome> {
  once = every_cut(start, tear, work)
  twice = once.flat_map(first => {
    every_cut(first.chip, tear, work).map(second => {
      Outcome { chip: second.chip, was_last: first.was_last or second.was_last }
    })
  })

  once + twice
}
