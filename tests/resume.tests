// Carrying on with a download that was dropped.

import crc
import ../flash { Flash, Interrupted, sector_size }
import ../fwswap { Download, DownloadError, progress, stage, status }
import ../image { Damage, header_size }
import ../simulator { Chip, Cut }
import ./helpers { booted, drop_after, firmware, layout, plain_firmware, saved, send_the_rest }

with Flash = Chip(layout, plain_firmware(1))

fn drop_v2_and_boot() {
  drop_after(plain_firmware(2)[..9000])
  expect booted() == (1, :idle)
}

test "a resumed download leaves its saved sectors alone" {
  drop_v2_and_boot()
  var (download, from) = Download.resume(layout, plain_firmware(2)[..header_size])
  expect from == 8192
  download.write(plain_firmware(2)[from..])
  expect download.finish().version == 2
  expect status(layout) == :staged and progress(layout) is none
  expect [0, 1].all(index => Flash.erases_of(layout.sector(:spare, index)) == 1)
  expect Flash.erases() == 6
  expect booted() == (2, :on_trial)
}

test "it carries on after the image's last whole sector" {
  padded = plain_firmware(2) + List.filled(6360, u8(0))
  (sent, expected) = each((4095, 0), (4096, 4096), (10_024, 8192), (16_384, 8192))
  drop_after(padded[..sent])
  expect send_the_rest(plain_firmware(2)) == expected
  expect status(layout) == :staged and Flash.slot(:spare).starts_with(plain_firmware(2))
}

test "an image that ends with a sector can be finished at once" {
  update = firmware(2, each(12_288, layout.slot_size()))
  drop_after(update)
  (download, from) = Download.resume(layout, update)
  expect from == update.size and download.finish() succeeds
  expect booted() == (2, :on_trial)
}

test "a first try begins at 0" {
  expect send_the_rest(plain_firmware(2)) == 0
  expect Flash.erases() == 1 + 3 and booted() == (2, :on_trial)
}

test "another image of the same version and size starts again" {
  drop_v2_and_boot()
  other = image.pack(2, List.filled(10_000, u8(9)))
  var (download, from) = Download.resume(layout, other[..header_size])
  expect from == 0 and progress(layout) is none
  download.write(other[..5000])
  expect send_the_rest(plain_firmware(2)) == 0
  expect status(layout) == :staged and Flash.slot(:spare).starts_with(plain_firmware(2))
}

fn self_checked(version: u32, byte: u8) -> List<u8> {
  var payload = List.filled(12_256, byte)
  payload.put_le64(crc.crc64(0, payload))
  image.pack(version, payload)
}

test "builds that end with their own checksum are only told apart by their versions" {
  drop_after(self_checked(2, 7))
  expect Download.resume(layout, self_checked(2, 8)[..header_size]).1 == 12_288
  expect send_the_rest(self_checked(3, 8)) == 0
  expect booted() == (3, :on_trial) and Flash.slot(:running).starts_with(self_checked(3, 8))
}

test "every byte of the header has to match, and no later one" {
  drop_v2_and_boot()

  // A change to any byte that's left out makes it a header that's refused.
  at = each(0, 1, 2, 3, 4, 5, 6, 7, 12, 13, 14, 15, 16, 17, 24, 5000)
  var header = plain_firmware(2)
  header[at] ^= 1
  expect Download.resume(layout, header).1 == if at < header_size { 0 } else { 8192 }
}

test "a saved byte that's damaged costs one try" {
  update = plain_firmware(2)
  drop_v2_and_boot()
  expect Download.resume(layout, update).0.finish() fails Damage.truncated
  expect saved() == 8192

  Flash.damage(layout.sector(:spare, 0), 5000)
  var (download, from) = Download.resume(layout, update)
  expect from == 8192
  download.write(update[from..])
  expect download.finish() fails Damage.wrong_checksum
  expect progress(layout) is none and booted() == (1, :idle) and progress(layout) is none
  expect send_the_rest(update) == 0 and booted() == (2, :on_trial)
}

test "if a cut stops a wrong checksum from ending the progress, the next finish ends it" {
  update = firmware(2, 2 * sector_size)
  drop_after(update)
  Flash.damage(layout.sector(:spare, 0), 5000)
  (download, _) = Download.resume(layout, update)
  Flash.plug_in(Cut { after: 0, tear: :nothing })
  expect download.finish() fails Interrupted {}
  Flash.plug_in()
  expect saved() == update.size
  expect send_the_rest(update) fails Damage.wrong_checksum
  expect send_the_rest(update) == 0 and booted() == (2, :on_trial)
}

test "resuming abandons a download that's still open" {
  update = plain_firmware(2)
  var first = Download.begin(layout)
  first.write(update[..5000])
  var (second, from) = Download.resume(layout, update)
  expect from == 4096

  operations = Flash.operations
  expect first.write(update[5000..]) fails DownloadError.abandoned
  expect first.finish() fails DownloadError.abandoned
  expect Flash.operations == operations

  second.write(update[from..])
  expect second.finish() succeeds and booted() == (2, :on_trial)
}

fn expect_bad_headers_to_change_nothing() {
  operations = Flash.operations
  expect Download.resume(layout, plain_firmware(3)[..23]) fails Damage.truncated
  expect Download.resume(layout, [0; 24]) fails Damage.not_an_image
  expect Download.resume(layout, firmware(3, 16_385)[..24]) fails Damage.too_large
  expect Flash.operations == operations
}

test "a bad header is refused before being busy is, and a finished download isn't progress" {
  _ = stage(layout, plain_firmware(2))
  expect_bad_headers_to_change_nothing()
  expect booted() == (2, :on_trial)
  expect_bad_headers_to_change_nothing()
  expect Download.resume(layout, plain_firmware(each(2, 3))) fails DownloadError.busy
  expect booted() == (1, :reverted)

  expect progress(layout) is none and Flash.slot(:spare).starts_with(plain_firmware(2))
  expect Download.resume(layout, plain_firmware(2)).1 == 0
}

test "a bad header leaves an open download open" {
  var download = Download.begin(layout)
  download.write(plain_firmware(2))
  expect_bad_headers_to_change_nothing()
  expect download.finish() succeeds
}

test "resuming gives up an update that's staged, even the same one" {
  _ = stage(layout, plain_firmware(2))
  expect Download.resume(layout, plain_firmware(2)).1 == 0
  expect booted() == (1, :idle)
}

test "it can be resumed again and again, for one erase and two writes each time" {
  drop_v2_and_boot()
  for _ in 0..1000 {
    (operations, erases) = (Flash.operations, Flash.erases())
    expect Download.resume(layout, plain_firmware(2)).1 == 8192
    expect Flash.operations == operations + 3 and Flash.erases() == erases + 1
  }

  expect send_the_rest(plain_firmware(2)) == 8192 and booted() == (2, :on_trial)
}
