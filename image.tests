import codec
import random
import ./flash { Flash }
import ./simulator { Chip }

const small = Layout { slot_sectors: 2 }

fn check_running(edit chip: Chip) -> Image {
  var device = Device.unknown(), buffer = [u8(0); sector_size]
  layout = chip.layout
  with Flash = edit chip {
    check(edit device, layout, :running, layout.slot_size(), edit buffer)
  }
}

// The checksum here was worked out by another program.
expect codec.hex(pack(7, "brew")) == "0f8bc427335626d14657533107000000040000000000000062726577"

test "an image of any size that fits passes its check" {
  size = each(24, 25, 4095, 4096, 4097, 8191, 8192)
  var rng = random.new(size)
  var chip = Chip(small, pack(9, rng.bytes(size - header_size)))
  expect check_running(edit chip) == Image { version: 9, size }
}

test "a flipped bit is caught in the header, at each end of a sector and in the last byte" {
  at = each(List.filled_by(26, byte => byte) + [4095, 4096, 4999])
  var chip = Chip(small, pack(9, List.filled(5000 - header_size, u8(0xff))))
  for bit in 0..8 {
    chip.damage(small.sector(:running, 0), at, u8(1 << bit))
    expect check_running(edit chip) fails Damage(_)
    chip.damage(small.sector(:running, 0), at, u8(1 << bit))
  }
}

test "a flipped bit is caught in a large image, up to the largest" {
  size = each(80, max_slot_sectors) * sector_size
  layout = Layout { slot_sectors: max_slot_sectors }
  var chip = Chip(layout, pack(0xffff_ffff, List.filled(size - header_size, u8(0x5a))))
  expect check_running(edit chip) == Image { version: 0xffff_ffff, size }
  chip.damage(layout.sector(:running, 0), each(size / 2, size - 1))
  expect check_running(edit chip) fails Damage.wrong_checksum
}

test "what follows an image isn't part of it" {
  var chip = Chip(small, pack(1, "brew") + [1, 2, 3])
  expect check_running(edit chip) == Image { version: 1, size: 28 }
}

test "an erased or zeroed slot holds no image" {
  var chip = Chip(small, List.filled(small.slot_size(), each(u8(0), 0xff)))
  expect check_running(edit chip) fails Damage.not_an_image
}

test "a size that's past the end of the slot is refused" {
  var image = pack(1, [])
  image.store_le64(payload_size_at, each(u64(8192 - 23), 1 << 63, 0xffff_ffff_ffff_ffff))
  var chip = Chip(small, image)
  expect check_running(edit chip) fails Damage.too_large
}
