// Clearing out the spare slot. `cleared` checks the chip after each clearing.

import ../flash { Flash, Layout, scratch_sector, sector_size }
import ../fwswap { Download, DownloadError, NoFirmware, Status }
import ../fwswap { boot, clear_spare, stage, status }
import ../image
import ../simulator { Chip, Cut }
import ./cuts { cut_boot }
import ./helpers { Past, booted, chip_after, cleared, layout, plain_firmware, send_the_rest }
import ./targets { in_swap }

fn expect_an_ordinary_boot(edit chip: Chip, version: u32) {
  operations = chip.operations
  with Flash = edit chip { expect booted() == (version, :idle) }
  expect chip.operations == operations
}

test "a staged update is cancelled" {
  var chip = chip_after(:staged)
  expect cleared(edit chip) == 3
  expect_an_ordinary_boot(edit chip, 1)
}

test "the firmware that an update replaced goes, and then there's nothing to clear" {
  var chip = chip_after(:confirmed)
  expect cleared(edit chip) == 4
  expect_an_ordinary_boot(edit chip, 2)
  expect cleared(edit chip) == 0
}

test "a reverted update goes, and the next one can be tried and reverted" {
  var chip = chip_after(:reverted)
  expect cleared(edit chip) == 4
  expect_an_ordinary_boot(edit chip, 1)
  with Flash = edit chip {
    _ = stage(layout, plain_firmware(3))
    expect booted() == (3, :on_trial)
    expect booted() == (1, :reverted)
  }
}

test "so does one that was refused, or the damaged firmware behind one that's stranded" {
  (past, settled, version, sectors) =
    each((Past.staged, Status.refused, 1, 3), (Past.on_trial, Status.stranded, 2, 4))
  var chip = chip_after(past)
  chip.damage(layout.sector(:spare, 1), 9)
  with Flash = edit chip { expect booted() == (u32(version), settled) }
  expect cleared(edit chip) == sectors
  expect_an_ordinary_boot(edit chip, u32(version))
}

test "an open download is abandoned, even if it hasn't written anything" {
  (sent, sectors) = each((9000, 3), (0, 0), (10_024, 3))
  update = plain_firmware(2)
  var chip = Chip(layout, plain_firmware(1))
  var download = with Flash = edit chip { Download.begin(layout) }
  with Flash = edit chip { download.write(update[..sent]) }
  expect cleared(edit chip) == sectors

  operations = chip.operations
  with Flash = edit chip {
    expect download.write(update[sent..]) fails DownloadError.abandoned
    expect download.finish() fails DownloadError.abandoned
  }

  expect chip.operations == operations
  with Flash = edit chip {
    expect send_the_rest(update) == 0 and booted() == (2, :on_trial)
  }
}

test "one wrong bit is enough to have a sector erased" {
  var chip = Chip(layout, plain_firmware(1))
  expect cleared(edit chip) == 0
  sector = each(scratch_sector, layout.sector(:spare, 0), layout.sector(:spare, 3))
  chip.damage(sector, each(0, sector_size - 1))
  expect cleared(edit chip) == 1
}

test "the largest slot can be cleared, and its scratch sector too" {
  largest = Layout { slot_sectors: 284 }
  var chip = Chip(largest, plain_firmware(1))
  (boots, sectors) = each((0, 284), (2, 285))
  with Flash = edit chip {
    _ = stage(largest, image.pack(2, List.filled(1_163_240, u8(2))))
    for _ in 0..boots { _ = boot(largest) }
  }

  expect cleared(edit chip) == sectors
  started = with Flash = edit chip { boot(largest) }
  expect started.image.version == 1 and started.status == :idle
}

test "the tail of a longer image stays in the running slot" {
  var chip = Chip(layout, image.pack(1, "short"))
  with Flash = edit chip {
    _ = stage(layout, plain_firmware(2))
    expect booted() == (2, :on_trial) and booted() == (1, :reverted)
  }

  expect cleared(edit chip) == 4
  expect chip.slot(:running)[sector_size..].starts_with(plain_firmware(2)[sector_size..])
}

test "a machine with no firmware gives up its staged update too, and can be given another" {
  var chip = Chip(layout)
  _ = with Flash = edit chip { stage(layout, plain_firmware(2)) }
  expect cleared(edit chip) == 3
  with Flash = edit chip {
    expect boot(layout) fails NoFirmware {}
    _ = stage(layout, plain_firmware(3))
    expect booted() == (3, :on_trial)
  }
}

fn expect_to_be_busy(edit chip: Chip, during: Status) {
  operations = chip.operations
  with Flash = edit chip {
    expect clear_spare(layout) fails DownloadError.busy
    expect status(layout) == during
  }

  expect chip.operations == operations
}

test "a trial keeps its way back" {
  var chip = chip_after(:on_trial)
  expect_to_be_busy(edit chip, :on_trial)
  with Flash = edit chip { expect booted() == (1, :reverted) }
}

test "a swap that was cut keeps both images" {
  (past, during, next) = each(
    (Past.staged, Status.installing, (u32(2), Status.on_trial)),
    (Past.on_trial, Status.reverting, (u32(1), Status.reverted)),
  )

  var chip = chip_after(past)
  after = each(in_swap(0, :save, :erase), in_swap(0, :load, :write), in_swap(0, :store, :write))
  cut_boot(edit chip, Cut { after, tear: :noise })
  expect_to_be_busy(edit chip, during)
  with Flash = edit chip { expect booted() == next }
}
