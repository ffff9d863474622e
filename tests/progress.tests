// What a download saves, and for how long.

import ../flash { Flash, Interrupted, sector_size }
import ../fwswap { Download, Progress, boot, progress, stage, status }
import ../image { Damage }
import ../simulator { Chip, Cut, Tear }
import ./helpers { booted, drop_after, firmware, layout, plain_firmware, saved }

with Flash = Chip(layout, plain_firmware(1))

test "progress survives boots, which are ordinary ones" {
  expect progress(layout) is none
  drop_after(plain_firmware(2)[..9000])
  operations = Flash.operations
  for _ in 0..2 {
    expect status(layout) == :idle and booted() == (1, :idle)
    expect progress(layout) == Progress { version: 2, size: 10_024, saved: 8192 }
  }

  expect Flash.operations == operations
}

test "only the image's whole sectors are saved" {
  padded = plain_firmware(2) + List.filled(6360, u8(0))
  (sent, expected) =
    each((0, 0), (4095, 0), (4096, 4096), (8191, 4096), (10_024, 8192), (16_384, 8192))
  drop_after(padded[..sent])
  expect progress(layout)
    == if expected == 0 { none } else { Progress { version: 2, size: 10_024, saved: expected } }
}

test "bytes that don't start with the header of an image that fits aren't progress" {
  drop_after(
    each(
      List.filled(5000, u8(0)),
      copy firmware(2, layout.slot_size() + 1)[..5000],
      firmware(2, 100) + List.filled(5000, u8(0)),
    )
  )
  expect progress(layout) is none
}

test "progress ends when the image is staged, or a download begins" {
  var download = Download.begin(layout)
  download.write(plain_firmware(2))
  expect saved() == 8192
  if each(true, false) { _ = download.finish() } else { _ = Download.begin(layout) }
  expect progress(layout) is none
}

test "stage starts from the first byte, unless it refuses its image" {
  drop_after(plain_firmware(2)[..9000])
  expect stage(layout, plain_firmware(2)[..9000]) fails Damage.truncated
  expect saved() == 8192
  expect stage(layout, plain_firmware(2)) succeeds
  expect Flash.erases_of(layout.sector(:spare, 0)) == 2
}

test "a cut in one large chunk loses only the sector that it was working on" {
  update = firmware(2, layout.slot_size())
  var download = Download.begin(layout)

  // Each sector takes an erase, a write and a mark.
  Flash.plug_in(Cut { after: each(0..3 * layout.slot_sectors), tear: each(Tear.all) })
  expect download.write(update) fails Interrupted {}
  Flash.plug_in()

  // Each sector's work begins with its erase.
  (begun, kept) = (Flash.erases() - 1, saved())
  expect (begun - 1) * sector_size <= kept <= begun * sector_size
  expect Flash.slot(:spare).starts_with(update[..kept])
}

test "finishing too early keeps the progress" {
  var download = Download.begin(layout)
  download.write(plain_firmware(2)[..9000])
  operations = Flash.operations
  expect download.finish() fails Damage.truncated
  expect saved() == 8192 and Flash.operations == operations
}

fn garbled_download() -> Download {
  var download = Download.begin(layout), garbled = plain_firmware(2)
  garbled[each(0, 5000, 10_023)] ^= 1
  download.write(garbled)
  download
}

test "a wrong checksum ends the progress, for no erase" {
  expect garbled_download().finish() fails Damage.wrong_checksum
  expect progress(layout) is none and Flash.erases() == 1 + 3
  expect booted() == (1, :idle) and progress(layout) is none
}
