import random
import ../flash { Layout, sector_size }
import ../image

pub const layout = Layout { slot_sectors: 4 }

// Returns an image of `size` bytes in all, whose sectors differ from any other version's.
pub fn firmware(version: u32, size: Size = 2 * sector_size) -> List<u8> {
  var rng = random.new(version)
  image.pack(version, rng.bytes(size - image.header_size))
}

// Returns an image of three sectors, each of whose payload's bytes is its version.
pub fn plain_firmware(version: u8) -> List<u8> { image.pack(version, List.filled(10_000, version)) }
