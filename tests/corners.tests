// Corners that the owner has asked about, with the exact answers and erases of each.

import ../flash { Flash, sector_size }
import ../fwswap { Boot, Download, DownloadError, NoFirmware, Progress, boot, progress, stage }
import ../image { Damage, Image, header_size }
import ../simulator { Chip }
import ./helpers { booted, chip_after, layout, plain_firmware, send_the_rest }

with Flash = Chip(layout, plain_firmware(1))

fn reflash_by_hand(bytes: [u8]) {
  for index in 0..layout.slot_sectors { Flash.erase(layout.sector(:running, index)) }
  for index, piece in bytes.chunks(sector_size).list() {
    Flash.write(layout.sector(:running, index), 0, piece)
  }
}

test "firmware that's written by hand in a trial is reverted" with Flash = chip_after(:on_trial) {
  reflash_by_hand(plain_firmware(9))
  expect booted() == (1, :reverted)
}

test "it stays if both journals are erased too" with Flash = chip_after(:on_trial) {
  reflash_by_hand(plain_firmware(9))
  Flash.erase(0)
  Flash.erase(1)
  expect booted() == (9, :idle)
}

test "a flip in a saved header changes the version that progress gives"
    with Flash = chip_after(:unfinished) {
  Flash.damage(layout.sector(:spare, 0), 12)  // This is the version's lowest bit.
  expect progress(layout) == Progress { version: 3, size: 10_024, saved: 8192 }
  expect send_the_rest(plain_firmware(2)) == 0
  expect booted() == (2, :on_trial)
}

test "a chunk that's one byte too large changes nothing, and leaves the download open" {
  var download = Download.begin(layout)
  download.write(plain_firmware(2))
  operations = Flash.operations
  expect download.write(List.filled(6361, u8(0))) fails Damage.too_large
  expect Flash.operations == operations

  download.write(List.filled(6360, u8(0)))
  expect download.finish() == Image { version: 2, size: 10_024 }
  expect booted() == (2, :on_trial)
}

test "staging reports damage before it reports being busy" with Flash = chip_after(:on_trial) {
  var damaged = plain_firmware(3)
  damaged[5000] ^= 1
  operations = Flash.operations
  expect stage(layout, damaged) fails Damage.wrong_checksum
  expect stage(layout, plain_firmware(3)) fails DownloadError.busy
  expect Flash.operations == operations
  expect booted() == (1, :reverted)
}

test "the very image that's running gets a trial and a revert, for no erase" {
  _ = stage(layout, plain_firmware(1))
  expect Flash.erases() == 4
  expect booted() == (1, :on_trial)
  expect booted() == (1, :reverted)
  expect Flash.erases() == 4
}

test "resuming gives up a staged update even if the running firmware is damaged"
    with Flash = chip_after(:staged) {
  Flash.damage(layout.sector(:running, 0), 100)
  expect Download.resume(layout, plain_firmware(2)[..header_size]).1 == 0
  expect boot(layout) fails NoFirmware {}

  _ = stage(layout, plain_firmware(2))
  expect booted() == (2, :on_trial)
  expect booted() == (2, :stranded)
}

test "an image may have the highest version, and no payload" {
  _ = stage(layout, image.pack(4_294_967_295, []))
  expect Flash.erases() == 2
  expect boot(layout)
    == Boot { image: Image { version: 4_294_967_295, size: 24 }, status: :on_trial }
  expect Flash.erases() == 2 + 5
  expect booted() == (1, :reverted)
  expect Flash.erases() == 2 + 5 + 3
}
