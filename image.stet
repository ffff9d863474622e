// The format of a firmware image, and the check that a slot holds a complete one.
//
// An image is a header and then the payload. Its numbers are little-endian.
//
//     0   u64  the CRC-64/XZ of all the bytes after this field
//     8        "FWS1"
//     12  u32  the version
//     16  u64  the payload's size in bytes

pub module

import ./checksum { crc64 }
import ./flash { Buffer, Flash, Interrupted, Layout, SectorCount, Slot }
import ./flash { max_slot_sectors, sector_size }

pub const header_size = 24

const magic = "FWS1"
const magic_at = 8
const version_at = 12
const payload_size_at = 16

// The size of a whole image in bytes, with its header.
pub type ImageSize = Int where header_size <= it <= max_slot_sectors * sector_size

// An image that has passed its check.
pub data Image { version: u32, size: ImageSize }

pub fn Image.sectors(self) -> SectorCount { @size.ceil_div(sector_size) }

// Why some bytes aren't a complete image.
pub type Damage = not_an_image | too_large | truncated | wrong_checksum

pub Damage is Shown {
  fn text(self) -> Text {
    match self {
      :not_an_image => "it isn't a firmware image"
      :too_large => "the image doesn't fit in a slot"
      :truncated => "the image's end is missing"
      :wrong_checksum => "the image doesn't match its checksum"
    }
  }
}

// Builds the image to send to a machine.
pub fn pack(version: u32, payload: [u8]) -> List<u8> {
  var image = List.filled(magic_at, u8(0))
  image.extend(magic)
  image.put_le32(version)
  image.put_le64(u64(payload.size))
  image.extend(payload)

  checksum = crc64(0, image[magic_at..])
  image.store_le64(0, checksum)
  image
}

// Returns the image in a slot's first `written` bytes, once it has read all of it and found no
// damage.
internal fn check(layout: Layout, slot: Slot, written: Size, edit buffer: Buffer) -> Image
    fails Damage | Interrupted {
  if written < header_size { fail Damage.truncated }
  Flash.read(layout.sector(slot, 0), 0, edit buffer[..header_size])
  image = parse_header(buffer[..header_size], layout)
  if written < image.size { fail Damage.truncated }
  expected = buffer.load_le64(0)

  var checksum: u64 = 0
  for index in 0..image.sectors() {
    start = if index == 0 { magic_at } else { 0 }
    end = min(image.size - index * sector_size, sector_size)
    Flash.read(layout.sector(slot, index), start, edit buffer[start..end])
    checksum = crc64(checksum, buffer[start..end])
  }

  if checksum != expected { fail Damage.wrong_checksum }
  image
}

// Checks a whole slot, for callers that don't need to know what's wrong with it.
internal fn find(layout: Layout, slot: Slot, edit buffer: Buffer) -> Image? fails Interrupted {
  check(layout, slot, layout.slot_size(), edit buffer) catch Damage(_) { none }
}

fn parse_header(header: [u8], layout: Layout) -> Image fails Damage {
  require header.size == header_size

  if not header[magic_at..].starts_with(magic) { fail :not_an_image }
  payload_size = header.load_le64(payload_size_at)
  if payload_size > u64(layout.slot_size() - header_size) { fail :too_large }
  Image { version: header.load_le32(version_at), size: header_size + Int(payload_size) }
}
