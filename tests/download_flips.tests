// What a download does after a bit flips ahead of it in the spare slot.

import ../flash { Flash, sector_size }
import ../fwswap { Download, DownloadError }
import ../simulator { Chip }
import ./helpers { booted, layout, plain_firmware, saved, send_the_rest }

with Flash = Chip(layout, plain_firmware(1))

const spare = layout.sector(:spare, 0)

test "a chunk that would land on a flipped bit abandons the download" {
  update = plain_firmware(2)
  var download = Download.begin(layout)
  download.write(update[..5000])
  Flash.damage(spare, 6000)
  download.write(update[5000..6000])

  operations = Flash.operations
  expect download.write(update[6000..]) fails DownloadError.abandoned
  Flash.damage(spare, 6000)
  expect download.write(update[6000..]) fails DownloadError.abandoned
  expect download.finish() fails DownloadError.abandoned
  expect Flash.operations == operations

  expect saved() == 4096 and send_the_rest(update) == 4096
  expect booted() == (2, :on_trial)
}

test "a flip that no chunk reaches changes nothing" {
  update = plain_firmware(2)
  var download = Download.begin(layout)
  download.write(update[..9000])
  Flash.damage(spare, 10_024)
  download.write(update[9000..])
  expect download.finish() succeeds and booted() == (2, :on_trial)
}

test "just the flips that a chunk would land on abandon it, wherever it starts and ends" {
  update = plain_firmware(2)
  from = each(0, 1, 3000, 4095, 4096, 4097, 8191)
  to = from + each(0, 1, 63, 64, 65, 1096, 1097, 1833)
  sector_end = from.round_up(sector_size)
  at = each(from, from + 64, max(from, to - 1), to, max(from, sector_end - 1), sector_end)

  var download = Download.begin(layout)
  download.write(update[..from])
  Flash.damage(spare, at, each(u8(1), 0x80))

  // A sector that it has yet to start is erased first.
  if at < min(to, sector_end) {
    operations = Flash.operations
    expect download.write(update[from..to]) fails DownloadError.abandoned
    expect download.write([]) fails DownloadError.abandoned
    expect Flash.operations == operations
    expect send_the_rest(update) == from / sector_size * sector_size
    expect booted() == (2, :on_trial)
  } else {
    download.write(update[from..to])
    expect Flash.slot(:spare).starts_with(update[..to])
  }
}
