import ./flash { Flash }
import ./simulator { Chip, Cut, Tear }

const layout = Layout { slot_sectors: 4 }
const first_journal = Journal { generation: 0 }

// Each letter stands for a sector. They differ only in their last bytes, where a comparison that
// stopped early would miss it.
fn sectors(letters: Str) -> List<u8> {
  letters.bytes.flat_map(letter => List.filled(sector_size - 1, u8(0x55)) + [letter])
}

fn chip_with(running: Str, spare: Str) -> Chip {
  var chip = Chip(layout, sectors(running))
  with Flash = edit chip {
    for index in 0..spare.size {
      Flash.write(layout.sector(:spare, index), 0, sectors(spare[index..index + 1]))
    }
  }

  chip
}

fn run(edit chip: Chip, direction: Direction, old_image: Str, new_image: Str) {
  require max(old_image.size, new_image.size) <= layout.slot_sectors

  var device = Device.unknown(), buffer = [u8(0); sector_size]
  request = Request { new_sectors: new_image.size, old_sectors: old_image.size }
  with Flash = edit chip {
    Swap(layout, direction, request).finish(edit device, first_journal, edit buffer)
  }
}

fn holds(chip: Chip, running: Str, spare: Str) -> Bool {
  chip.slot(:running).starts_with(sectors(running))
    and chip.slot(:spare).starts_with(sectors(spare))
}

// Returns how many erases an install takes, and then its revert.
fn erases(old_image: Str, new_image: Str) -> (Int, Int) {
  require max(old_image.size, new_image.size) <= layout.slot_sectors

  var chip = chip_with(old_image, new_image)
  run(edit chip, :install, old_image, new_image)
  expect holds(chip, new_image, old_image)
  to_install = chip.erases()

  run(edit chip, :revert, old_image, new_image)
  expect holds(chip, old_image, new_image)
  (to_install, chip.erases() - to_install)
}

test erases {
  "abcd", "wxyz" => (12, 12)
  "ab", "wx"     => (6, 6)
  "abcd", "abXd" => (3, 3)
  "abcd", "abcd" => (0, 0)
  "a", "wxyz"    => (6, 3)
  "abcd", "w"    => (6, 3)
  "", "wx"       => (2, 0)
}

test "a copy erases only the sectors that differ, and leaves its source alone" {
  var chip = chip_with("abcd", "xbzw"), device = Device.unknown(), buffer = [u8(0); sector_size]
  with Flash = edit chip { copy_to_running(edit device, layout, 3, edit buffer) }
  expect holds(chip, "xbzd", "xbzw") and chip.erases() == 2
}

test "a swap carries on after a cut in any operation, for one more erase at most" {
  (old_image, new_image) = each(("abc", "xbz"), ("a", "xy"), ("ab", "x"))
  tear = each(Tear.all)
  fresh = chip_with(old_image, new_image)
  (uncut_erases, _) = erases(old_image, new_image)
  var after = 0
  loop {
    var chip = copy fresh
    chip.plug_in(Cut { after, tear, seed: u64(after) })
    run(edit chip, :install, old_image, new_image) catch Interrupted(_) {}
    if chip.has_power { break }

    chip.plug_in()
    run(edit chip, :install, old_image, new_image)
    expect holds(chip, new_image, old_image)
    expect chip.erases() <= uncut_erases + 1
    after += 1
  }

  expect after >= 14
}
