// A simulated flash chip that can lose power in the middle of any write or erase.
//
// It panics if it's asked to write over bytes that aren't erased, or into a sector whose last erase
// was cut short, even if that sector looks blank.

pub module

import random
import ./flash { Flash, Interrupted, Layout, Slot, erased, sector_size }

// What a power cut leaves of the write or erase that it interrupts.
pub type Tear =
  | nothing     // No bit has changed.
  | head        // The bytes before some point are done.
  | tail        // The bytes after some point are done.
  | bits        // Each bit may be done or not.
  | noise       // An erase leaves random bytes. For a write, this is the same as `bits`.
  | everything  // It all looks done, though an erase still can't be trusted.

// A power cut that lets `after` writes and erases finish, and tears the next one. The seed chooses
// the bytes or bits.
pub data Cut { after: Size, tear: Tear, seed: u64 = 0 }

// Some bytes of one sector.
pub data Span { sector: Size, offset: Size, size: Size }

type Wear { erases: Size = 0, is_half_erased: Bool = false }

pub type Chip {
  pub readonly layout: Layout,
  // How many writes and erases have been started.
  pub readonly operations: Size = 0,
  pub readonly has_power: Bool = true,
  // Where the write was that the cut interrupted, if it was a write, until the power is back.
  pub readonly torn_write: Span? = none,
  bytes: List<u8>,
  wear: List<Wear>,
  cut: Cut? = none,
}

// Returns a chip as it leaves the factory, with `image` in its running slot and the rest erased.
pub fn Chip.new(layout: Layout, image: [u8] = []) -> Chip {
  require image.size <= layout.slot_size()

  var bytes = List.filled(layout.sector_count() * sector_size, erased)
  start = layout.sector(:running, 0) * sector_size
  bytes[start..start + image.size].copy_from(image)
  Chip { layout, bytes, wear: List.filled(layout.sector_count(), Wear {}) }
}

// Restores the power until `cut`, or for good. After a cut, every operation fails until this call.
pub fn Chip.plug_in(edit self, cut: Cut? = none) {
  @has_power = true
  @torn_write = none
  @cut = cut
}

pub fn Chip.slot(self, slot: Slot) -> [u8] {
  start = @layout.sector(slot, 0) * sector_size
  @bytes[start..start + @layout.slot_size()]
}

pub fn Chip.sector(self, sector: Size) -> [u8] {
  @bytes[sector * sector_size..(sector + 1) * sector_size]
}

// How many erases of one sector have been started.
pub fn Chip.erases_of(self, sector: Size) -> Size { @wear[sector].erases }

// How many erases have been started on the whole chip.
pub fn Chip.erases(self) -> Int { @wear.sum(wear => wear.erases) }

// Flips the bits of `mask` in one byte, as age or a stray write might. The offset may be past the
// end of the sector, to reach those that follow it.
pub fn Chip.damage(edit self, sector: Size, offset: Size, mask: u8 = 1) {
  @bytes[sector * sector_size + offset] ^= mask
}

pub Chip is Flash {
  fn read(self, sector: Size, offset: Size, edit out: [u8]) {
    if not @has_power { fail Interrupted {} }
    out.copy_from(@sector(sector)[offset..offset + out.size])
  }

  fn write(edit self, sector: Size, offset: Size, bytes: [u8]) {
    cut = @start_operation()
    if @wear[sector].is_half_erased { panic("wrote to a half-erased sector") }

    start = sector * sector_size + offset
    edit cells = @bytes[start..start + bytes.size]
    if not is_erased(cells) { panic("wrote over bytes that weren't erased") }
    if cut is some(now) {
      @torn_write = Span { sector, offset, size: bytes.size }
      tear(edit cells, bytes, if now.tear == :noise { :bits } else { now.tear }, now.seed)
      fail Interrupted {}
    }

    cells.copy_from(bytes)
  }

  fn erase(edit self, sector: Size) {
    cut = @start_operation()
    @wear[sector].erases += 1
    @wear[sector].is_half_erased = cut is not none

    edit cells = @bytes[sector * sector_size..(sector + 1) * sector_size]
    if cut is some(now) {
      tear(edit cells, [erased; sector_size], now.tear, now.seed)
      fail Interrupted {}
    }

    cells.fill(erased)
  }
}

// Counts a write or an erase, and returns the cut if this is the one that it interrupts.
fn Chip.start_operation(edit self) -> Cut? {
  if not @has_power { fail Interrupted {} }
  @operations += 1

  cut = try @cut
  if cut.after > 0 {
    @cut = Cut { ..cut, after: cut.after - 1 }
    return none
  }

  @has_power = false
  cut
}

// This has no early exit, so that it's vectorized.
simd fn is_erased(cells: [u8]) -> Bool {
  var common = erased
  for cell in cells { common &= cell }
  common == erased
}

// Takes `cells` part of the way to `goal`.
fn tear(edit cells: [u8], goal: [u8], how: Tear, seed: u64) {
  require cells.size == goal.size

  var rng = random.new(seed)
  point = rng.below(cells.size + 1)
  match how {
    :nothing => {}
    :head => cells[..point].copy_from(goal[..point])
    :tail => cells[point..].copy_from(goal[point..])
    :bits => for at, edit cell in cells { cell ^= (cell ^ goal[at]) & u8.wrap(rng.next()) }
    :noise => for edit cell in cells { cell = u8.wrap(rng.next()) }
    :everything => cells.copy_from(goal)
  }
}
