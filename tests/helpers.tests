import random
import ../flash { Layout, sector_size }
import ../image

pub const layout = Layout { slot_sectors: 4 }

// Returns an image of `size` bytes in all, whose sectors differ from any other version's.
pub fn firmware(version: u32, size: Size = 2 * sector_size) -> List<u8> {
  var rng = random.new(version)
  image.pack(version, rng.bytes(size - image.header_size))
}
