import ../flash { Flash, Interrupted, sector_size }
import ../fwswap { Download, DownloadError, stage, status }
import ../image { Damage, Image }
import ../simulator { Chip, Cut }
import ./helpers { firmware, layout }

with Flash = Chip(layout, firmware(1))

fn stream(bytes: [u8]) -> Image {
  var download = Download.begin(layout)
  download.write(bytes)
  download.finish()
}

// `stage` checks the bytes in memory, and a Download checks them on the chip. This tries both.
fn stage_or_stream(bytes: [u8]) -> Image {
  if each(true, false) { stage(layout, bytes) } else { stream(bytes) }
}

test "chunks of any size end up in the spare slot, with one erase for each sector" {
  update = firmware(2, 2 * sector_size + 100)
  var download = Download.begin(layout)
  for chunk in update.chunks(each(7, 4095, 4096, 4097, 100_000)) {
    download.write(chunk)
    download.write([])
  }

  expect status(layout) == :idle
  expect download.finish() == Image { version: 2, size: update.size }
  expect status(layout) == :staged
  expect Flash.slot(:spare).starts_with(update) and Flash.slot(:running).starts_with(firmware(1))
  expect Flash.erases() == 1 + 3
}

test "an image may fill the slot, but not overflow it" {
  expect stage_or_stream(firmware(2, layout.slot_size())) succeeds
  expect stage_or_stream(firmware(3, layout.slot_size() + 1)) fails Damage.too_large
}

test "padding after an image is ignored" {
  expect stage_or_stream(firmware(2, 100) + List.filled(5000, u8(0x1a))).size == 100
}

test "a damaged download isn't staged" {
  var update = firmware(2)
  update[5000] ^= 0x10
  expect stage_or_stream(update) fails Damage.wrong_checksum
  expect stage_or_stream("<html><body>404 Not Found</body></html>") fails Damage.not_an_image
  expect status(layout) == :idle
}

test "staging a damaged image leaves the update that was staged" {
  _ = stage(layout, firmware(2))
  var damaged = firmware(3)
  damaged[5000] ^= 0x10
  expect stage(layout, damaged) fails Damage.wrong_checksum
  expect status(layout) == :staged and Flash.slot(:spare).starts_with(firmware(2))
}

test "a short download is refused, even if the rest is still there from an earlier one" {
  update = firmware(2)
  _ = stage(layout, update)
  size = each(0, 23, 24, sector_size, update.size - 1)
  expect stage(layout, update[..size]) fails Damage.truncated
  expect status(layout) == :staged
  expect stream(update[..size]) fails Damage.truncated
  expect status(layout) == :idle
}

test "of two downloads that overlap, only the later one counts" {
  var first = Download.begin(layout)
  first.write(firmware(2)[..100])
  var second = Download.begin(layout)
  second.write(firmware(3))
  expect first.write(firmware(2)[100..]) fails DownloadError.abandoned
  expect first.finish() fails DownloadError.abandoned
  expect second.finish().version == 3
}

test "a download can't go on after a torn write" {
  var download = Download.begin(layout)
  Flash.plug_in(Cut { after: 1, tear: :bits })  // The first sector is erased, and its write is cut.
  expect download.write(firmware(2)) fails Interrupted {}
  Flash.plug_in()
  expect download.write(firmware(2)) fails DownloadError.abandoned
}

test "an abandoned download says how to go on" {
  expect "{DownloadError.abandoned}"
    == "the download was abandoned, and has to be resumed or begun again"
}
