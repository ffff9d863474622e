// The flash chip as the installer sees it, and where things are kept on it.

pub module

// The unit of erasing, in bytes.
pub const sector_size = 4096

// The installer's working memory.
internal type Buffer = [u8; sector_size]

// What every byte of a sector reads as after an erase.
pub const erased: u8 = 0xff

// An operation didn't finish, so any part of it may have been done.
pub data Interrupted {}

pub Interrupted is Shown {
  fn text(self) -> Text { "a flash operation was interrupted" }
}

// NOR flash that can be written a byte at a time. No operation crosses the end of a sector.
//
// A write or an erase may only report success if it took effect, in every bit. The installer
// doesn't read them back, so if a cell may be worn, the provider has to, and fail with Interrupted.
pub port Flash {
  read(sector: Size, offset: Size, edit out: [u8]) readonly fails Interrupted
    require offset + out.size <= sector_size

  // The bytes that are written over have to be erased.
  write(sector: Size, offset: Size, bytes: [u8]) fails Interrupted
    require offset + bytes.size <= sector_size

  erase(sector: Size) fails Interrupted
}

// The progress marks of a download, its swap and its revert have to fit in one journal sector.
pub const max_slot_sectors = 284

pub type SlotSectors = Int where 1 <= it <= max_slot_sectors

// A number of sectors within one slot, or the position of one.
pub type SectorCount = Int where 0 <= it <= max_slot_sectors

pub type Slot = running | spare

// Sectors 0 and 1 are the journals. The scratch sector comes next, and then the two slots.
pub const scratch_sector = 2

pub data Layout { slot_sectors: SlotSectors }

// How many sectors the chip needs.
pub fn Layout.sector_count(self) -> Size { scratch_sector + 1 + 2 * @slot_sectors }

// The size in bytes of the largest image that fits in a slot.
pub fn Layout.slot_size(self) -> Size { @slot_sectors * sector_size }

// Returns the chip's number for one of a slot's sectors.
pub fn Layout.sector(self, slot: Slot, index: SectorCount) -> Size {
  require index < @slot_sectors

  match slot {
    :running => scratch_sector + 1 + index
    :spare => scratch_sector + 1 + @slot_sectors + index
  }
}
