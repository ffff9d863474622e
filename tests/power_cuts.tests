// Cuts the power at every write and erase of an update, in every way that the chip can tear one.

import ../flash { Flash, Interrupted, scratch_sector, sector_size }
import ../fwswap { DownloadError, NoFirmware, Status, boot, clear_spare, confirm, stage, status }
import ../image
import ../simulator { Chip, Cut, Tear }
import ./cuts { cut_boot, every_cut, one_or_two_cuts }
import ./helpers { firmware, layout }
import ./targets { in_swap, journal_head_size }

fn download(edit chip: Chip, bytes: [u8]) {
  _ = with Flash = edit chip { stage(layout, bytes) }
}

fn reset(edit chip: Chip) {
  _ = with Flash = edit chip { boot(layout) }
}

fn keep(edit chip: Chip) {
  with Flash = edit chip { confirm(layout) }
}

// Boots, and says whether the machine then runs exactly these bytes.
fn boots_into(edit chip: Chip, bytes: [u8]) -> Bool {
  started = with Flash = edit chip { boot(layout) }
  chip.slot(:running)[..started.image.size] == bytes
}

fn status_of(edit chip: Chip) -> Status {
  with Flash = edit chip { status(layout) }
}

// Returns a chip that has been through two updates, so that both journals are full of marks.
fn veteran(running: [u8]) -> Chip {
  var chip = Chip(layout, firmware(100))
  download(edit chip, firmware(101))
  reset(edit chip)
  reset(edit chip)
  download(edit chip, running)
  reset(edit chip)
  keep(edit chip)
  chip
}

// The new image is longer, shorter, or shares its middle sector with the old one.
fn each_pair() -> (List<u8>, List<u8>) {
  three = firmware(1, 3 * sector_size)
  var patched = copy three[24..]
  patched[patched.size - 1] ^= 1
  each(
    (firmware(1, 100), firmware(2, sector_size + 1)),
    (firmware(1, 2 * sector_size), firmware(2, sector_size)),
    (three, image.pack(2, patched)),
  )
}

test "a cut download leaves the old firmware, and can be tried again" {
  (old_image, new_image) = each_pair()
  var cuts =
    every_cut(veteran(old_image), each(Tear.all), (edit chip) => download(edit chip, new_image))
  for edit cut in cuts {
    // The request may have been written in full just before the cut, so there may be a trial.
    if cut.was_last { reset(edit cut.chip) }
    expect boots_into(edit cut.chip, old_image)
    download(edit cut.chip, new_image)
    expect boots_into(edit cut.chip, new_image)
  }
}

test "an install survives a cut, and another during its recovery" {
  (old_image, new_image) = each_pair()
  var start = veteran(old_image)
  download(edit start, new_image)
  var cuts = one_or_two_cuts(start, each(Tear.all), reset)
  for edit cut in cuts {
    // Only a cut in the trial's own mark may cost the new firmware its boot.
    had_trial = boots_into(edit cut.chip, new_image)
    expect had_trial or (cut.was_last and cut.chip.slot(:running).starts_with(old_image))
    expect boots_into(edit cut.chip, old_image)
  }
}

test "a revert survives a cut, and another during its recovery" {
  (old_image, new_image) = each_pair()
  var start = veteran(old_image)
  download(edit start, new_image)
  expect boots_into(edit start, new_image)
  var cuts = one_or_two_cuts(start, each(Tear.all), reset)
  for edit cut in cuts { expect boots_into(edit cut.chip, old_image) }
}

test "a cut in a blank machine's first download starts nothing, and can be tried again" {
  var cuts =
    every_cut(Chip(layout), each(Tear.all), (edit chip) => download(edit chip, firmware(1)))
  for edit cut in cuts {
    if not cut.was_last { expect reset(edit cut.chip) fails NoFirmware {} }
    download(edit cut.chip, firmware(1))
    expect boots_into(edit cut.chip, firmware(1))
  }
}

test "a first install survives a cut, and another during its recovery" {
  // The running slot is blank, or holds half an image.
  var start = Chip(layout, firmware(1)[..each(0, sector_size)])
  update = firmware(2, 2 * sector_size + 1)
  download(edit start, update)
  var cuts = one_or_two_cuts(start, each(Tear.all), reset)
  for edit cut in cuts {
    // There's nothing to go back to, so it stays without being confirmed.
    expect boots_into(edit cut.chip, update) and boots_into(edit cut.chip, update)
    expect status_of(edit cut.chip) == :stranded
  }
}

test "an install over damaged firmware survives a cut, and another during its recovery" {
  (old_image, new_image) = each_pair()
  var start = veteran(old_image)
  download(edit start, new_image)
  start.damage(layout.sector(:running, 0), 77)
  var cuts = one_or_two_cuts(start, each(Tear.all), reset)
  for edit cut in cuts {
    expect boots_into(edit cut.chip, new_image) and boots_into(edit cut.chip, new_image)
    expect status_of(edit cut.chip) == :stranded
  }
}

test "a cut in a boot that finds the old firmware damaged keeps the new one, and moves nothing" {
  (old_image, new_image) = each_pair()
  var start = veteran(old_image)
  download(edit start, new_image)
  reset(edit start)
  start.damage(layout.sector(:spare, 0), each(0, 16, old_image.size - 1))
  var cuts = one_or_two_cuts(start, each(Tear.all), reset)
  for edit cut in cuts {
    expect boots_into(edit cut.chip, new_image) and status_of(edit cut.chip) == :stranded
    expect cut.chip.erases() == start.erases()
  }
}

test "restoring an update survives a cut, and another during its recovery" {
  (old_image, new_image) = each_pair()
  var start = veteran(old_image)
  download(edit start, new_image)
  reset(edit start)

  // The old firmware is damaged once its revert has begun.
  cut_boot(edit start, Cut { after: in_swap(0, :save, :erase), tear: :nothing })
  start.damage(layout.sector(:spare, 0), each(0, old_image.size - 1))
  var uncut = copy start
  reset(edit uncut)

  var cuts = one_or_two_cuts(start, each(Tear.all), reset), restoring = 0
  for edit cut in cuts {
    if status_of(edit cut.chip) == :restoring {
      restoring += 1
      expect download(edit cut.chip, firmware(3)) fails DownloadError.busy
      with Flash = edit cut.chip { expect clear_spare(layout) fails DownloadError.busy }
    }

    expect boots_into(edit cut.chip, new_image) and status_of(edit cut.chip) == :stranded
    expect cut.chip.erases() <= uncut.erases() + 2
  }

  expect restoring > 0
}

test "a cut confirmation settles on one firmware for good" {
  (old_image, new_image) = each_pair()
  var start = veteran(old_image)
  download(edit start, new_image)
  reset(edit start)
  var cuts = every_cut(start, each(Tear.all), keep)
  for edit cut in cuts {
    chosen = if boots_into(edit cut.chip, new_image) { new_image } else { old_image }
    expect cut.chip.slot(:running).starts_with(chosen) and boots_into(edit cut.chip, chosen)
  }
}

test "a cut while refusing a damaged update moves nothing" {
  var start = veteran(firmware(1))
  download(edit start, firmware(2))
  start.damage(layout.sector(:spare, 1), 77)
  var cuts = every_cut(start, each(Tear.all), reset)
  for edit cut in cuts {
    expect boots_into(edit cut.chip, firmware(1))
    expect cut.chip.slot(:spare) == start.slot(:spare) and cut.chip.erases() == start.erases()
  }
}

// No sector holds part of both images, so one of them is still whole.
test "a bit that flips in a slot or the scratch during a cut swap leaves a complete firmware" {
  (old_image, new_image) = each_pair()
  var start = veteran(old_image)
  download(edit start, new_image)
  is_revert = each(false, true)
  if is_revert { reset(edit start) }
  sector = each(scratch_sector..layout.sector_count())
  var cuts = every_cut(start, :head, reset)
  for edit cut in cuts {
    cut.chip.damage(sector, 77)

    // If the cut was in a revert's last mark, the update may be settled, and then there's no
    // falling back on the spare slot.
    if status_of(edit cut.chip) == :reverted
        and not cut.chip.slot(:running).starts_with(old_image) {
      expect cut.was_last
      expect reset(edit cut.chip) fails NoFirmware {}
      continue
    }

    for _ in 0..3 {
      started = with Flash = edit cut.chip { boot(layout) }
      running = cut.chip.slot(:running)[..started.image.size]
      expect running == old_image or running == new_image
    }
  }
}

// With a single journal sector, this would forget the confirmation or some of the steps.
test "an erase of the journal that wipes only some of its marks does no harm" {
  start = veteran(firmware(1))
  for from in 0..journal_head_size {
    var chip = copy start
    chip.plug_in(Cut { after: 0, tear: :nothing })  // A download begins by erasing a journal.
    expect download(edit chip, firmware(2)) fails Interrupted(_)
    sector = if chip.erases_of(0) > start.erases_of(0) { 0 } else { 1 }
    for at in from..sector_size { chip.damage(sector, at, ~chip.sector(sector)[at]) }

    chip.plug_in()
    expect boots_into(edit chip, firmware(1)) and chip.operations == start.operations + 1
  }
}
