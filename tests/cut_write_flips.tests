// What a machine does after a bit flips in a journal write that was cut.

import ../flash { Flash, Interrupted }
import ../fwswap { Download, confirm, stage }
import ../simulator { Chip, Cut }
import ./cuts { cut_boot }
import ./helpers { booted, chip_after, layout, plain_firmware }

const in_the_swap = Cut { after: 12, tear: :nothing }

fn expect_a_trial_and_a_revert(edit chip: Chip) {
  with Flash = edit chip {
    expect booted() == (2, :on_trial)
    expect booted() == (1, :reverted)
  }
}

test "an install carries on after a flip in the request of a cut finish" {
  var chip = Chip(layout, plain_firmware(1))
  var download = with Flash = edit chip { Download.begin(layout) }
  with Flash = edit chip { download.write(plain_firmware(2)) }
  chip.plug_in(Cut { after: 0, tear: :head })
  with Flash = edit chip { expect download.finish() fails Interrupted {} }

  cut_boot(edit chip, in_the_swap)
  chip.damage(0, 32)
  expect_a_trial_and_a_revert(edit chip)
}

test "a revert carries on after a flip in the mark of a cut confirm" {
  var chip = chip_after(:on_trial)
  chip.plug_in(Cut { after: 0, tear: :bits, seed: 3401 })
  with Flash = edit chip { expect confirm(layout) fails Interrupted {} }

  cut_boot(edit chip, in_the_swap)
  chip.damage(0, 106)
  with Flash = edit chip { expect booted() == (1, :reverted) }
}

test "an install carries on after a flip in its first write" {
  var chip = chip_after(:staged)
  cut_boot(edit chip, Cut { after: 0, tear: :bits, seed: 245 })
  cut_boot(edit chip, in_the_swap)
  chip.damage(0, 97)
  expect_a_trial_and_a_revert(edit chip)
}

test "a revert carries on after a flip in its first write" {
  var chip = chip_after(:on_trial)
  cut_boot(edit chip, Cut { after: 0, tear: :bits, seed: 245 })
  cut_boot(edit chip, in_the_swap)
  chip.damage(0, 101)
  with Flash = edit chip { expect booted() == (1, :reverted) }
}

// The mark that the first sector is loaded gets one zero. That doesn't count, so the next boot
// erases the sector to load it again, and the flip then makes the mark count.
test "a first install carries on after a flip in the mark of a step that it was doing again" {
  var chip = Chip(layout)
  _ = with Flash = edit chip { stage(layout, plain_firmware(2)) }
  cut_boot(edit chip, Cut { after: 4, tear: :bits, seed: 3401 })
  cut_boot(edit chip, Cut { after: 1, tear: :nothing })
  chip.damage(0, 114)
  with Flash = edit chip { expect booted() == (2, :on_trial) }
}

// The mark that would end the revert gets one zero, and then the old firmware is damaged.
test "a restore carries on after a flip in the mark that would have ended the revert" {
  var chip = chip_after(:on_trial)
  cut_boot(edit chip, Cut { after: 28, tear: :bits, seed: 3401 })
  chip.damage(layout.sector(:running, 0), 100)
  cut_boot(edit chip, Cut { after: 2, tear: :nothing })
  chip.damage(0, 108)
  with Flash = edit chip { expect booted() == (2, :stranded) }
}
