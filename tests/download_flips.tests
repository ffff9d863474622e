// What a download does after a bit flips ahead of it in the spare slot.

import ../flash { Flash }
import ../fwswap { Download, DownloadError }
import ../simulator { Chip }
import ./helpers { booted, layout, plain_firmware, saved, send_the_rest }

with Flash = Chip(layout, plain_firmware(1))

const spare = layout.sector(:spare, 0)

test "a chunk that would land on a flipped bit abandons the download" {
  update = plain_firmware(2)
  var download = Download.begin(layout)
  download.write(update[..5000])
  Flash.damage(spare, 6000)
  download.write(update[5000..6000])

  operations = Flash.operations
  expect download.write(update[6000..]) fails DownloadError.abandoned
  Flash.damage(spare, 6000)
  expect download.write(update[6000..]) fails DownloadError.abandoned
  expect download.finish() fails DownloadError.abandoned
  expect Flash.operations == operations

  expect saved() == 4096 and send_the_rest(update) == 4096
  expect booted() == (2, :on_trial)
}

test "a flip that no chunk reaches changes nothing" {
  update = plain_firmware(2)
  var download = Download.begin(layout)
  download.write(update[..9000])
  Flash.damage(spare, 10_024)
  download.write(update[9000..])
  expect download.finish() succeeds and booted() == (2, :on_trial)
}
