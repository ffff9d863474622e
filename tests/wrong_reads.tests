// What a machine does when one read of an image has a wrong bit.

import ../flash { Flash, Slot, sector_size }
import ../fwswap { stage }
import ../simulator { Chip }
import ./helpers { booted, layout, plain_firmware }

// A chip that gets one byte wrong, after it has read it right `after` times.
data Glitch { chip: Chip, slot: Slot, at: Size, mask: u8 = 1, after: Size = 0, reads: Size = 0 }

Glitch is Flash {
  fn read(edit self, sector: Size, offset: Size, edit out: [u8]) {
    with Flash = edit @chip { Flash.read(sector, offset, edit out) }
    at = (@chip.layout.sector(@slot, 0) - sector) * sector_size + @at - offset
    if not (0 <= at < out.size) { return }
    if @reads == @after { out[at] ^= @mask }
    @reads += 1
  }

  fn write(edit self, sector: Size, offset: Size, bytes: [u8]) {
    with Flash = edit @chip { Flash.write(sector, offset, bytes) }
  }

  fn erase(edit self, sector: Size) {
    with Flash = edit @chip { Flash.erase(sector) }
  }
}

test "a wrong read of the old firmware while staging doesn't give it up" {
  var glitch = Glitch { chip: Chip(layout, plain_firmware(1)), slot: :running, at: 100 }
  with Flash = edit glitch {
    expect stage(layout, plain_firmware(2)) succeeds
    expect booted() == (2, :on_trial)
    expect booted() == (1, :reverted)
  }
}

fn on_trial() -> Chip {
  var chip = Chip(layout, plain_firmware(1))
  with Flash = edit chip {
    _ = stage(layout, plain_firmware(2))
    expect booted() == (2, :on_trial)
  }

  chip
}

test "nor does one in the boot that should revert" {
  var glitch = Glitch { chip: on_trial(), slot: :spare, at: 100 }
  with Flash = edit glitch { expect booted() == (1, :reverted) }
}

test "but a bit that has really flipped does" with Flash = on_trial() {
  Flash.damage(layout.sector(:spare, 0), 100)
  expect booted() == (2, :stranded)
}
