import ../flash { Flash, Interrupted, sector_size }
import ../fwswap { Download, DownloadError, NoFirmware, boot, confirm, stage, status }
import ../image { Damage }
import ../simulator { Chip, Cut }
import ./helpers { booted, firmware, layout, plain_firmware }
import ./targets { in_first_load, in_swap }

with Flash = Chip(layout, firmware(1))

test "an ordinary boot changes nothing" {
  expect booted() == (1, :idle)
  confirm(layout)
  expect Flash.operations == 0
}

test "a confirmed update stays" {
  _ = stage(layout, firmware(2))
  expect booted() == (2, :on_trial)
  expect Flash.slot(:running).starts_with(firmware(2))
    and Flash.slot(:spare).starts_with(firmware(1))
  confirm(layout)

  operations = Flash.operations
  expect booted() == (2, :confirmed)
  confirm(layout)
  expect booted() == (2, :confirmed) and Flash.operations == operations
}

test "an update that isn't confirmed gets one boot" {
  _ = stage(layout, firmware(2))
  expect booted() == (2, :on_trial)
  expect booted() == (1, :reverted)
  expect Flash.slot(:running).starts_with(firmware(1))

  operations = Flash.operations
  confirm(layout)
  expect booted() == (1, :reverted) and Flash.operations == operations
}

test "the old firmware can't confirm an update in advance" {
  _ = stage(layout, firmware(2))
  confirm(layout)
  expect booted() == (2, :on_trial)
  expect booted() == (1, :reverted)
}

test "an update that's damaged after its download is refused before anything moves" {
  _ = stage(layout, firmware(2))
  Flash.damage(layout.sector(:spare, 0), each(0, 8, 12, 16, 24, 2 * sector_size - 1))

  operations = Flash.operations
  expect booted() == (1, :refused)
  expect booted() == (1, :refused)
  expect Flash.operations == operations + 1  // The one write is the mark.
}

test "an image that isn't the size that was staged is refused" {
  _ = stage(layout, firmware(2))
  other = firmware(3, 100)
  Flash.erase(layout.sector(:spare, 0))
  Flash.write(layout.sector(:spare, 0), 0, other)
  expect booted() == (1, :refused)
}

test "an update that's damaged during the swap is reverted without being started" {
  _ = stage(layout, firmware(2))
  Flash.plug_in(Cut { after: in_swap(0, :save, :write), tear: :head })
  expect boot(layout) fails Interrupted {}
  Flash.damage(layout.sector(:spare, 1), 9)
  Flash.plug_in()
  expect booted() == (1, :reverted)
}

test "with no old firmware, it's copied again if the spare slot has it whole"
    with Flash = Chip(layout) {
  _ = stage(layout, firmware(2))
  Flash.plug_in(Cut { after: in_first_load(1, :erase), tear: :head })
  expect boot(layout) fails Interrupted {}

  // Its first sector has been copied, so either slot may be damaged.
  Flash.damage(layout.sector(each(:running, :spare), 0), 100)
  Flash.plug_in()
  expect booted() == (2, :on_trial) and Flash.slot(:running).starts_with(firmware(2))
}

test "if both images are damaged during a revert, neither is started, and they can be replaced" {
  _ = stage(layout, firmware(2))
  expect booted() == (2, :on_trial)
  Flash.plug_in(Cut { after: in_swap(0, :save, :write), tear: :head })
  expect boot(layout) fails Interrupted {}
  Flash.damage(layout.sector(:spare, 1), 9)
  Flash.damage(layout.sector(:running, 1), 9)
  Flash.plug_in()
  expect boot(layout) fails NoFirmware {}
  _ = stage(layout, firmware(3))
  expect booted() == (3, :on_trial)
}

test "the unconfirmed firmware comes back if the old one is damaged during its revert" {
  _ = stage(layout, firmware(2))
  expect booted() == (2, :on_trial)
  Flash.plug_in(Cut { after: in_swap(0, :save, :write), tear: :head })
  expect boot(layout) fails Interrupted {}
  Flash.damage(layout.sector(:spare, 1), 9)
  Flash.plug_in()
  expect booted() == (2, :stranded) and Flash.slot(:running).starts_with(firmware(2))

  operations = Flash.operations
  expect booted() == (2, :stranded) and Flash.operations == operations
  _ = stage(layout, firmware(3))
  expect booted() == (3, :on_trial)
  expect booted() == (2, :reverted)
}

test "nothing can overwrite the old firmware during a trial" {
  var earlier = Download.begin(layout)
  _ = stage(layout, firmware(2))
  expect booted() == (2, :on_trial)
  expect stage(layout, firmware(3)) fails DownloadError.busy
  expect earlier.write(firmware(3)) fails DownloadError.abandoned
  expect booted() == (1, :reverted)
}

test "a damaged old firmware isn't swapped back in" {
  _ = stage(layout, firmware(2))
  expect booted() == (2, :on_trial)
  Flash.damage(layout.sector(:spare, 1), 9)
  expect booted() == (2, :stranded)

  _ = stage(layout, firmware(3))
  expect booted() == (3, :on_trial)
  expect booted() == (2, :reverted)
}

test "a machine with no firmware says so, and can be given some" {
  Flash.damage(layout.sector(:running, 1), 9)
  expect boot(layout) fails NoFirmware {}
  _ = stage(layout, firmware(2))
  expect booted() == (2, :on_trial)
  expect booted() == (2, :stranded)
}

test "beginning a download cancels the update that was staged" {
  _ = stage(layout, firmware(2))
  _ = Download.begin(layout)
  expect status(layout) == :idle and booted() == (1, :idle)
}

test "damaged firmware can't confirm itself" with Flash = Chip(layout, plain_firmware(1)) {
  _ = stage(layout, plain_firmware(2))
  expect booted() == (2, :on_trial)
  Flash.damage(layout.sector(:running, 0), 4096)

  operations = Flash.operations
  expect confirm(layout) fails Damage.wrong_checksum
  expect Flash.operations == operations and status(layout) == :on_trial
  expect booted() == (1, :reverted)
}

test "nor can it if the old firmware is damaged too" with Flash = Chip(layout, plain_firmware(1)) {
  _ = stage(layout, plain_firmware(2))
  expect booted() == (2, :on_trial)
  Flash.damage(layout.sector(:running, 0), 4096)
  Flash.damage(layout.sector(:spare, 0), 4096)

  operations = Flash.operations
  expect confirm(layout) fails Damage.wrong_checksum
  expect Flash.operations == operations and status(layout) == :on_trial
  expect boot(layout) fails NoFirmware {}
  _ = stage(layout, plain_firmware(3))
  expect booted() == (3, :on_trial)
}

test "outside a trial, confirm ignores damage" with Flash = Chip(layout, plain_firmware(1)) {
  _ = stage(layout, plain_firmware(2))
  expect booted() == (2, :on_trial)
  confirm(layout)
  Flash.damage(layout.sector(:running, 0), 4096)

  operations = Flash.operations
  confirm(layout)
  expect Flash.operations == operations
  expect boot(layout) fails NoFirmware {}
}

test "confirm says which damage it found" {
  _ = stage(layout, firmware(2))
  expect booted() == (2, :on_trial)
  Flash.damage(layout.sector(:running, 0), 20)
  expect confirm(layout) fails Damage.too_large
  Flash.damage(layout.sector(:running, 0), 8)
  expect confirm(layout) fails Damage.not_an_image
}
