// What a machine does when one read of an image has a wrong bit.

import ../flash { Flash, Slot, sector_size }
import ../fwswap { Download, boot, confirm, progress, stage }
import ../image { header_size }
import ../simulator { Chip, Cut }
import ./cuts { cut_boot }
import ./helpers { Past, booted, chip_after, layout, plain_firmware }
import ./targets { closing_mark }

// A chip that gets one byte wrong, after it has read it right `after` times.
data Glitch { chip: Chip, slot: Slot, at: Size, mask: u8 = 1, after: Size = 0, reads: Size = 0 }

Glitch is Flash {
  fn read(edit self, sector: Size, offset: Size, edit out: [u8]) {
    with Flash = edit @chip { Flash.read(sector, offset, edit out) }
    at = (@chip.layout.sector(@slot, 0) - sector) * sector_size + @at - offset
    if not (0 <= at < out.size) { return }
    if @reads == @after { out[at] ^= @mask }
    @reads += 1
  }

  fn write(edit self, sector: Size, offset: Size, bytes: [u8]) {
    with Flash = edit @chip { Flash.write(sector, offset, bytes) }
  }

  fn erase(edit self, sector: Size) {
    with Flash = edit @chip { Flash.erase(sector) }
  }
}

test "a wrong read of the old firmware while staging doesn't give it up" {
  var glitch = Glitch { chip: Chip(layout, plain_firmware(1)), slot: :running, at: 100 }
  with Flash = edit glitch {
    expect stage(layout, plain_firmware(2)) succeeds
    expect booted() == (2, :on_trial)
    expect booted() == (1, :reverted)
  }
}

test "nor does one in the boot that should revert" {
  var glitch = Glitch { chip: chip_after(:on_trial), slot: :spare, at: 100 }
  with Flash = edit glitch { expect booted() == (1, :reverted) }
}

test "but a bit that has really flipped does" with Flash = chip_after(:on_trial) {
  Flash.damage(layout.sector(:spare, 0), 100)
  expect booted() == (2, :stranded)
}

// `download` sends all of v3, and `garble` does so with one wrong byte.
type Call = boot | confirm | download | garble | resume | progress

fn make(call: Call) -> Text {
  match call {
    :boot => "{boot(layout)}"
    :confirm => {
      confirm(layout)
      "done"
    }
    :download | :garble => {
      var bytes = plain_firmware(3), download = Download.begin(layout)
      if call == :garble { bytes[5000] ^= 1 }
      download.write(bytes)
      "{download.finish()}"
    }
    :resume => "from {Download.resume(layout, plain_firmware(2)).1}"
    :progress => progress(layout).map(found => "{found}") else "none"
  }
}

// Returns the call's answer, all that it left on the chip, and how many writes and erases it made.
fn outcome(take glitch: Glitch, call: Call) -> (Text, List<u8>, Size) {
  said = with Flash = edit glitch { make(call) } catch e { "{e}" }
  sectors = List.filled_by(layout.sector_count(), sector => copy glitch.chip.sector(sector))
  (said, sectors.join([]), glitch.chip.operations)
}

// Each of these bytes is wrong in each of its first `readings` in turn.
fn expect_no_difference(chip: Chip, call: Call, slot: Slot, bytes: [Size], readings: Size) {
  right = outcome(Glitch { chip, slot, at: 0, mask: 0 }, call)
  for at in bytes {
    for after in 0..readings {
      for mask in [u8(1), 0x20] {
        expect outcome(Glitch { chip, slot, at, mask, after }, call) == right
      }
    }
  }
}

const all_over = List.filled_by(header_size, at => Size(at)) + [24, 4095, 4096, 10_023]

const after_the_swap = Cut { after: closing_mark, tear: :nothing }

test "one wrong read changes nothing in a call that only checks a slot, damaged or not" {
  var (chip, call) = each(
    (Chip(layout, plain_firmware(1)), Call.boot),
    (Chip(layout, plain_firmware(1)), Call.download),
    (Chip(layout, plain_firmware(1)), Call.garble),
    (Chip(layout), Call.download),
    (chip_after(:on_trial), Call.confirm),
  )

  if each(none, some(8), some(20), some(5000)) is some(at) {
    chip.damage(layout.sector(:running, 0), at, 0x80)
  }

  expect_no_difference(chip, call, each(Slot.all), all_over, readings: 4)
}

// The slot's later readings are those of the swap, which aren't covered.
test "nor in the check that comes before a swap, or after one" {
  var chip = chip_after(each(Past.staged, :on_trial))
  has_swapped = each(false, true)
  if has_swapped { cut_boot(edit chip, after_the_swap) }
  slot: Slot = if has_swapped { :running } else { :spare }
  expect_no_difference(chip, :boot, slot, all_over, readings: 1)
}

test "nor in the check that comes before a restore" {
  var chip = chip_after(:on_trial)
  cut_boot(edit chip, after_the_swap)
  chip.damage(layout.sector(:running, 0), 5000)
  expect_no_difference(chip, :boot, :spare, all_over, readings: 1)
}

test "nor does one of a saved header lose a download's progress" {
  chip = chip_after(:unfinished)
  expect_no_difference(chip, :resume, :spare, all_over, readings: 3)

  // These make it no header at all. `progress` can't tell that a version or a size is wrong.
  expect_no_difference(chip, :progress, :spare, [8, 11, 18, 23], readings: 3)
}

test "a check that passes is made once, and one that fails twice" {
  var glitch = Glitch { chip: Chip(layout, plain_firmware(1)), slot: :running, at: 100, mask: 0 }
  is_damaged = each(false, true)
  if is_damaged { glitch.chip.damage(layout.sector(:running, 0), 5000) }
  _ = with Flash = edit glitch { make(:boot) } catch _ {}
  expect glitch.reads == if is_damaged { 2 } else { 1 }
}
