// The format of a firmware image, and the check that a slot holds a complete one.
//
// An image is a header and then the payload. Its numbers are little-endian.
//
//     0   u64  the CRC-64/XZ of all the bytes after this field
//     8        "FWS1"
//     12  u32  the version
//     16  u64  the payload's size in bytes

pub module

import crc
import ./checksum { crc64, pieces_add_up }
import ./flash { Buffer, Interrupted, Layout, SectorCount, Slot }
import ./flash { max_slot_sectors, sector_size }
import ./device { Device, slot_bytes }

pub const header_size = 24

const magic = "FWS1"
const magic_at = 8
const version_at = 12
const payload_size_at = 16

// The size of a whole image in bytes, with its header.
pub type ImageSize = Int where header_size <= it <= max_slot_sectors * sector_size

// An image that has passed its check.
pub data Image { version: u32, size: ImageSize }

pub fn Image.sectors(self) -> SectorCount { @size.ceil_div(sector_size) }

// Why some bytes aren't a complete image.
pub type Damage = not_an_image | too_large | truncated | wrong_checksum

pub Damage is Shown {
  fn text(self) -> Text {
    match self {
      :not_an_image => "it isn't a firmware image"
      :too_large => "the image doesn't fit in a slot"
      :truncated => "the image's end is missing"
      :wrong_checksum => "the image doesn't match its checksum"
    }
  }
}

// The image that these bytes start with, if it's complete. This is the table above, in its numbers.
internal spec fn image_in(bytes: [u8]) -> Image? {
  opaque

  claim if result is some(image) { image.size <= bytes.size }

  if bytes.size < 24 or bytes[8..12] != "FWS1" { return none }
  size = 24 + Int(bytes.load_le64(16))
  if size > min(bytes.size, max_slot_sectors * sector_size) { return none }
  if bytes.load_le64(0) != crc.crc64_of(0, bytes[8..size]) { return none }
  Image { version: bytes.load_le32(12), size }
}

// The image whose header these bytes start with, if it would fit in a slot.
internal spec fn header_in(bytes: [u8], layout: Layout) -> Image? {
  if bytes.size < 24 or bytes[8..12] != "FWS1" { return none }
  size = 24 + Int(bytes.load_le64(16))
  if size > layout.slot_size() { return none }
  Image { version: bytes.load_le32(12), size }
}

// They reach the end of the image that their header describes, whether or not it's damaged.
internal spec fn is_all_there(bytes: [u8], layout: Layout) -> Bool {
  header_in(bytes, layout) is some(image) and image.size <= bytes.size
}

// The bytes of the complete image that these start with.
internal spec fn firmware_in(bytes: [u8]) -> [u8]? { bytes[..(try image_in(bytes)).size] }

// Builds the image to send to a machine.
pub fn pack(version: u32, payload: [u8]) -> List<u8> {
  claim if result.size <= max_slot_sectors * sector_size {
    image_in(result) is some(packed) and packed.version == version and packed.size == result.size
  }

  claim result.size >= header_size and result[header_size..] == payload

  var image = List.filled(magic_at, u8(0))
  image.extend(magic)
  image.put_le32(version)
  image.put_le64(u64(payload.size))
  image.extend(payload)

  checksum = crc64(0, image[magic_at..])
  image.store_le64(0, checksum)
  image
}

// Returns the image in a slot's first `written` bytes, once it has read all of it and found no
// damage. A read may be wrong, so it only fails if a second reading does too.
internal fn check(
  edit device: Device,
  layout: Layout,
  slot: Slot,
  written: Size,
  edit buffer: Buffer,
) -> Image fails Damage | Interrupted {
  spec bytes = slot_bytes(old device.contents, layout, slot)
  spec before = (old device.wrong_reads).count

  require written <= layout.slot_size()

  claim device.wrong_reads.count >= before

  // If it reads right, it accepts every complete image, and nothing else.
  claim if device.wrong_reads.count == before and succeeds { image_in(bytes[..written]) == result }
  claim if device.wrong_reads.count == before and fails Damage(damage) {
    image_in(bytes[..written]) is none
      and (damage == :wrong_checksum) == is_all_there(bytes[..written], layout)
  }

  // It takes more than one wrong read to make it refuse a complete image.
  claim if fails Damage(_) and image_in(bytes[..written]) is not none {
    device.wrong_reads.count >= before + 2
  }

  var earlier: Damage? = none, readings = 0
  loop {
    decreases 3 - readings
    invariant device.wrong_reads.count >= before
    invariant 0 <= readings < 3 and (earlier is none) == (readings == 0)
    invariant image_in(bytes[..written]) is none or device.wrong_reads.count >= before + readings

    readings += 1
    return check_once(edit device, layout, slot, written, edit buffer) catch Damage(damage) {
      // If two readings find different damage, one of them was wrong, and a third says which.
      if damage == earlier or readings == 3 { fail damage }
      earlier = damage
      continue
    }
  }
}

fn check_once(
  edit device: Device,
  layout: Layout,
  slot: Slot,
  written: Size,
  edit buffer: Buffer,
) -> Image fails Damage | Interrupted {
  spec bytes = slot_bytes(old device.contents, layout, slot)
  spec before = (old device.wrong_reads).count

  require written <= layout.slot_size()

  claim device.wrong_reads.count >= before
  claim if device.wrong_reads.count == before and succeeds { image_in(bytes[..written]) == result }
  claim if device.wrong_reads.count == before and fails Damage(damage) {
    image_in(bytes[..written]) is none
      and (damage == :wrong_checksum) == is_all_there(bytes[..written], layout)
  }

  if written < header_size { fail Damage.truncated }
  device.read(layout.sector(slot, 0), 0, edit buffer[..header_size])
  prove if device.wrong_reads.count == before { buffer[..header_size] == bytes[..header_size] }

  image = parse_header(buffer[..header_size], layout)
  if written < image.size { fail Damage.truncated }
  expected = buffer.load_le64(0)

  // The header isn't read again, so that the checksum covers the very version that's returned.
  var checksum = crc64(0, buffer[magic_at..header_size]), from: Size = header_size
  while from < image.size {
    invariant header_size <= from <= image.size and device.wrong_reads.count >= before
    invariant if device.wrong_reads.count == before {
      checksum == crc.crc64_of(0, bytes[8..from])
        and header_in(bytes, layout) == image
        and expected == bytes.load_le64(0)
    }

    offset = from % sector_size
    size = min(image.size - from, sector_size - offset)
    device.read(layout.sector(slot, from / sector_size), offset, edit buffer[..size])

    // Checksumming a sector at a time comes to the same as all at once.
    proof pieces_add_up(bytes[8..from], bytes[from..from + size])
    checksum = crc64(checksum, buffer[..size])
    from += size
  }

  if checksum != expected { fail Damage.wrong_checksum }
  image
}

// The same check for bytes in memory, all of which have to fit in a slot.
internal fn check_bytes(bytes: [u8], layout: Layout) fails Damage {
  claim succeeds == (image_in(bytes) is not none and bytes.size <= layout.slot_size())

  if bytes.size > layout.slot_size() { fail Damage.too_large }
  image = parse_header(bytes, layout)
  if bytes.size < image.size { fail Damage.truncated }
  if crc64(0, bytes[magic_at..image.size]) != bytes.load_le64(0) { fail Damage.wrong_checksum }
}

// Checks a whole slot, for callers that don't need to know what's wrong with it.
internal fn find(edit device: Device, layout: Layout, slot: Slot, edit buffer: Buffer) -> Image?
    fails Interrupted {
  claim if device.is_accurate() { old device.is_accurate() }
  claim if device.is_accurate() and succeeds {
    result == image_in(slot_bytes(device.contents, layout, slot))
  }

  check(edit device, layout, slot, layout.slot_size(), edit buffer) catch Damage(_) { none }
}

// Changing one byte of an image always fails its check. A change to the size is left out, since the
// checksum then covers other bytes, and only the odds are against a match.
internal proof fn a_changed_byte_is_caught(bytes: [u8], at: Int, byte: u8) {
  require image_in(bytes) is some(image) and 0 <= at < image.size
  require not (16 <= at < 24) and byte != bytes[at]

  claim image_in(bytes.with_item_at(at, byte)) is none

  size = 24 + Int(bytes.load_le64(16))
  if at >= 8 { crc.crc64_shows_change(0, bytes[8..size], at - 8, byte) }
}

// Returns the image that these bytes say they're the start of, if it would fit.
internal fn parse_header(header: [u8], layout: Layout) -> Image fails Damage {
  claim if succeeds {
    header_in(header, layout) == result
  } else {
    header_in(header, layout) is none
  }

  claim never fails :wrong_checksum

  if header.size < header_size { fail :truncated }
  if not header[magic_at..].starts_with(magic) { fail :not_an_image }
  payload_size = header.load_le64(payload_size_at)
  if payload_size > u64(layout.slot_size() - header_size) { fail :too_large }
  Image { version: header.load_le32(version_at), size: header_size + Int(payload_size) }
}

// Cutting off the end of some bytes makes no difference, unless it cuts into their image.
internal proof fn what_follows_is_ignored(bytes: [u8], size: Int) {
  spec fits = image_in(bytes) is some(image) and image.size <= size

  require 0 <= size <= bytes.size

  claim image_in(bytes[..size]) == if fits { image_in(bytes) } else { none }
  claim firmware_in(bytes[..size]) == if fits { firmware_in(bytes) } else { none }
}
