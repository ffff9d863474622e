// What a machine does after a bit flips in one of its journals.

import ../flash { Flash, scratch_sector }
import ../fwswap { boot, confirm, stage, status }
import ../simulator { Chip, Cut }
import ./cuts { cut_boot }
import ./helpers { booted, chip_after, layout, plain_firmware }
import ./targets { in_swap, journal_head_size }

// Flips a bit in each byte in turn, of those at the start of a journal where a small install is
// kept.
fn with_each_flip(start: Chip, check: fn(edit Chip)) {
  for sector in 0..scratch_sector {
    for at in 0..journal_head_size {
      var chip = copy start
      chip.damage(sector, at)
      check(edit chip)
    }
  }
}

test "a staged update gets its trial" {
  with_each_flip(chip_after(:staged), (edit chip) => with Flash = edit chip {
    expect booted() == (2, :on_trial)
    expect booted() == (1, :reverted)
  })
}

test "a cut swap carries on" {
  var start = chip_after(:staged)
  cut_boot(edit start, Cut { after: in_swap(0, :store, :write), tear: :head })
  with_each_flip(start, (edit chip) => with Flash = edit chip {
    expect booted() == (2, :on_trial)
    expect booted() == (1, :reverted)
  })
}

test "an update that wasn't confirmed is reverted" {
  with_each_flip(chip_after(:on_trial), (edit chip) => with Flash = edit chip {
    expect status(layout) == :on_trial
    expect booted() == (1, :reverted)
  })
}

test "a canceled update doesn't come back" {
  var start = chip_after(:staged)
  with Flash = edit start {
    _ = stage(layout, plain_firmware(3))
    _ = boot(layout)
    confirm(layout)
  }

  with_each_flip(start, (edit chip) => {
    with Flash = edit chip { expect booted() == (3, :confirmed) }
    expect chip.operations == start.operations
  })
}

test "a machine that has never been updated can be, and then again" {
  (second, third) = (plain_firmware(2), plain_firmware(3))
  with_each_flip(Chip(layout, plain_firmware(1)), (edit chip) => with Flash = edit chip {
    expect booted() == (1, :idle)
    expect stage(layout, second) succeeds
    expect booted() == (2, :on_trial)
    expect confirm(layout) succeeds
    expect stage(layout, third) succeeds
    expect booted() == (3, :on_trial)
    expect booted() == (2, :reverted)
  })
}
