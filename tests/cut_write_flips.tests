// What a machine does after a bit flips in a journal write that was cut.

import ../flash { Flash, Interrupted }
import ../fwswap { Download, confirm, stage }
import ../simulator { Chip, Cut }
import ./cuts { cut_boot }
import ./helpers { booted, chip_after, layout, plain_firmware }
import ./targets { closing_mark, in_first_load, in_swap, opening_mark }
import ./targets {
  confirmed_at, first_load_at, installing_at, request_at, reverted_at, reverting_at,
}

// By then one sector has been exchanged, so neither slot has a whole image.
const in_the_swap = Cut { after: in_swap(1, :save, :mark), tear: :nothing }

// This seed leaves one zero in a mark's first byte, so a flip there can make it count.
fn leaving_one_zero(after: Size) -> Cut { Cut { after, tear: :bits, seed: 3401 } }

// This one leaves two in its second byte, so a flip there can stop it from counting.
fn leaving_two_zeros(after: Size) -> Cut { Cut { after, tear: :bits, seed: 245 } }

fn expect_a_trial_and_a_revert(edit chip: Chip) {
  with Flash = edit chip {
    expect booted() == (2, :on_trial)
    expect booted() == (1, :reverted)
  }
}

test "an install carries on after a flip in the request of a cut finish" {
  var chip = Chip(layout, plain_firmware(1))
  var download = with Flash = edit chip { Download.begin(layout) }
  with Flash = edit chip { download.write(plain_firmware(2)) }
  chip.plug_in(Cut { after: 0, tear: :head })  // This leaves just the request's first copy whole.
  with Flash = edit chip { expect download.finish() fails Interrupted {} }

  cut_boot(edit chip, in_the_swap)
  chip.damage(0, request_at)
  expect_a_trial_and_a_revert(edit chip)
}

test "a revert carries on after a flip in the mark of a cut confirm" {
  var chip = chip_after(:on_trial)
  chip.plug_in(leaving_one_zero(after: 0))
  with Flash = edit chip { expect confirm(layout) fails Interrupted {} }

  cut_boot(edit chip, in_the_swap)
  chip.damage(0, confirmed_at)
  with Flash = edit chip { expect booted() == (1, :reverted) }
}

test "an install carries on after a flip in its first write" {
  var chip = chip_after(:staged)
  cut_boot(edit chip, leaving_two_zeros(opening_mark))
  cut_boot(edit chip, in_the_swap)
  chip.damage(0, installing_at + 1)
  expect_a_trial_and_a_revert(edit chip)
}

test "a revert carries on after a flip in its first write" {
  var chip = chip_after(:on_trial)
  cut_boot(edit chip, leaving_two_zeros(opening_mark))
  cut_boot(edit chip, in_the_swap)
  chip.damage(0, reverting_at + 1)
  with Flash = edit chip { expect booted() == (1, :reverted) }
}

// The mark that the first sector is loaded gets one zero. That doesn't count, so the next boot
// erases the sector to load it again, and the flip then makes the mark count.
test "a first install carries on after a flip in the mark of a step that it was doing again" {
  var chip = Chip(layout)
  _ = with Flash = edit chip { stage(layout, plain_firmware(2)) }
  cut_boot(edit chip, leaving_one_zero(in_first_load(0, :mark)))
  cut_boot(edit chip, Cut { after: 1, tear: :nothing })  // It erases, and doesn't get to write.
  chip.damage(0, first_load_at)
  with Flash = edit chip { expect booted() == (2, :on_trial) }
}

// The mark that would end the revert gets one zero, and then the old firmware is damaged.
test "a restore carries on after a flip in the mark that would have ended the revert" {
  var chip = chip_after(:on_trial)
  cut_boot(edit chip, leaving_one_zero(closing_mark))
  chip.damage(layout.sector(:running, 0), 100)
  cut_boot(edit chip, Cut { after: 2, tear: :nothing })  // It marks the restore, and erases.
  chip.damage(0, reverted_at)
  with Flash = edit chip { expect booted() == (2, :stranded) }
}
