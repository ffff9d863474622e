// Cuts the power at every write and erase of an update, in every way that the chip can tear one.

import ../flash { Flash, Interrupted, scratch_sector, sector_size }
import ../fwswap { DownloadError, NoFirmware, Status, boot, clear_spare, confirm, stage, status }
import ../image
import ../simulator { Chip, Cut, Tear }
import ./helpers { firmware, layout }

type Work = download(List<u8>) | reset | confirmation | clearing

fn run(edit chip: Chip, work: Work) {
  with Flash = edit chip {
    match work {
      :download(bytes) => _ = stage(layout, bytes)
      :reset => _ = boot(layout)
      :confirmation => confirm(layout)
      :clearing => _ = clear_spare(layout)
    }
  }
}

// A chip after a power cut, and whether that was in the work's last operation.
data Outcome { chip: Chip, was_last: Bool }

fn every_cut(start: Chip, work: Work, tear: Tear) -> List<Outcome> {
  var whole = copy start, outcomes = List<Outcome>()
  run(edit whole, work)
  operations = whole.operations - start.operations
  for after in 0..operations {
    var chip = copy start
    chip.plug_in(Cut { after, tear, seed: u64(start.operations + after) })
    expect run(edit chip, work) fails Interrupted(_)
    chip.plug_in()
    outcomes.push(Outcome { chip, was_last: after == operations - 1 })
  }

  outcomes
}

// Boots, and says whether the machine then runs exactly these bytes.
fn boots_into(edit chip: Chip, bytes: [u8]) -> Bool {
  started = with Flash = edit chip { boot(layout) }
  chip.slot(:running)[..started.image.size] == bytes
}

fn status_of(edit chip: Chip) -> Status {
  with Flash = edit chip { status(layout) }
}

// Returns a chip that has been through two updates, so that both journals are full of marks.
fn veteran(running: [u8]) -> Chip {
  var chip = Chip(layout, firmware(100))
  history: List<Work> = [:download(firmware(101)), :reset, :reset, :download(copy running), :reset]
  for work in history + [:confirmation] { run(edit chip, work) }
  chip
}

// The new image is longer, shorter, or shares its middle sector with the old one.
fn each_pair() -> (List<u8>, List<u8>) {
  three = firmware(1, 3 * sector_size)
  var patched = copy three[24..]
  patched[patched.size - 1] ^= 1
  each(
    (firmware(1, 100), firmware(2, sector_size + 1)),
    (firmware(1, 2 * sector_size), firmware(2, sector_size)),
    (three, image.pack(2, patched)),
  )
}

test "a cut download leaves the old firmware, and can be tried again" {
  (old_image, new_image) = each_pair()
  var cuts = every_cut(veteran(old_image), :download(new_image), each(Tear.all))
  for edit cut in cuts {
    // The request may have been written in full just before the cut, so there may be a trial.
    if cut.was_last { run(edit cut.chip, :reset) }
    expect boots_into(edit cut.chip, old_image)
    run(edit cut.chip, :download(new_image))
    expect boots_into(edit cut.chip, new_image)
  }
}

// Returns what's left by one cut in a boot, and by a second in the boot that recovers from it.
fn one_or_two_cuts(start: Chip, tear: Tear) -> List<Outcome> {
  once = every_cut(start, :reset, tear)
  twice = once.flat_map(first => {
    every_cut(first.chip, :reset, tear).map(second => {
      Outcome { chip: second.chip, was_last: first.was_last or second.was_last }
    })
  })

  once + twice
}

test "an install survives a cut, and another during its recovery" {
  (old_image, new_image) = each_pair()
  var start = veteran(old_image)
  run(edit start, :download(new_image))
  var cuts = one_or_two_cuts(start, each(Tear.all))
  for edit cut in cuts {
    // Only a cut in the trial's own mark may cost the new firmware its boot.
    had_trial = boots_into(edit cut.chip, new_image)
    expect had_trial or (cut.was_last and cut.chip.slot(:running).starts_with(old_image))
    expect boots_into(edit cut.chip, old_image)
  }
}

test "a revert survives a cut, and another during its recovery" {
  (old_image, new_image) = each_pair()
  var start = veteran(old_image)
  run(edit start, :download(new_image))
  expect boots_into(edit start, new_image)
  var cuts = one_or_two_cuts(start, each(Tear.all))
  for edit cut in cuts { expect boots_into(edit cut.chip, old_image) }
}

test "a cut in a blank machine's first download starts nothing, and can be tried again" {
  var cuts = every_cut(Chip(layout), :download(firmware(1)), each(Tear.all))
  for edit cut in cuts {
    if not cut.was_last { expect run(edit cut.chip, :reset) fails NoFirmware {} }
    run(edit cut.chip, :download(firmware(1)))
    expect boots_into(edit cut.chip, firmware(1))
  }
}

test "a first install survives a cut, and another during its recovery" {
  // The running slot is blank, or holds half an image.
  var start = Chip(layout, firmware(1)[..each(0, sector_size)])
  update = firmware(2, 2 * sector_size + 1)
  run(edit start, :download(update))
  var cuts = one_or_two_cuts(start, each(Tear.all))
  for edit cut in cuts {
    // There's nothing to go back to, so it stays without being confirmed.
    expect boots_into(edit cut.chip, update) and boots_into(edit cut.chip, update)
    expect status_of(edit cut.chip) == :stranded
  }
}

test "an install over damaged firmware survives a cut, and another during its recovery" {
  (old_image, new_image) = each_pair()
  var start = veteran(old_image)
  run(edit start, :download(new_image))
  start.damage(layout.sector(:running, 0), 77)
  var cuts = one_or_two_cuts(start, each(Tear.all))
  for edit cut in cuts {
    expect boots_into(edit cut.chip, new_image) and boots_into(edit cut.chip, new_image)
    expect status_of(edit cut.chip) == :stranded
  }
}

test "a cut in a boot that finds the old firmware damaged keeps the new one, and moves nothing" {
  (old_image, new_image) = each_pair()
  var start = veteran(old_image)
  run(edit start, :download(new_image))
  run(edit start, :reset)
  start.damage(layout.sector(:spare, 0), each(0, 16, old_image.size - 1))
  var cuts = one_or_two_cuts(start, each(Tear.all))
  for edit cut in cuts {
    expect boots_into(edit cut.chip, new_image) and status_of(edit cut.chip) == :stranded
    expect cut.chip.erases() == start.erases()
  }
}

test "restoring an update survives a cut, and another during its recovery" {
  (old_image, new_image) = each_pair()
  var start = veteran(old_image)
  run(edit start, :download(new_image))
  run(edit start, :reset)

  // The old firmware is damaged once its revert has begun.
  start.plug_in(Cut { after: 1, tear: :nothing })
  expect run(edit start, :reset) fails Interrupted(_)
  start.plug_in()
  start.damage(layout.sector(:spare, 0), each(0, old_image.size - 1))
  var uncut = copy start
  run(edit uncut, :reset)

  var cuts = one_or_two_cuts(start, each(Tear.all)), restoring = 0
  for edit cut in cuts {
    if status_of(edit cut.chip) == :restoring {
      restoring += 1
      expect run(edit cut.chip, :download(firmware(3))) fails DownloadError.busy
      expect run(edit cut.chip, :clearing) fails DownloadError.busy
    }

    expect boots_into(edit cut.chip, new_image) and status_of(edit cut.chip) == :stranded
    expect cut.chip.erases() <= uncut.erases() + 2
  }

  expect restoring > 0
}

test "a cut confirmation settles on one firmware for good" {
  (old_image, new_image) = each_pair()
  var start = veteran(old_image)
  run(edit start, :download(new_image))
  run(edit start, :reset)
  var cuts = every_cut(start, :confirmation, each(Tear.all))
  for edit cut in cuts {
    chosen = if boots_into(edit cut.chip, new_image) { new_image } else { old_image }
    expect cut.chip.slot(:running).starts_with(chosen) and boots_into(edit cut.chip, chosen)
  }
}

test "a cut while refusing a damaged update moves nothing" {
  var start = veteran(firmware(1))
  run(edit start, :download(firmware(2)))
  start.damage(layout.sector(:spare, 1), 77)
  var cuts = every_cut(start, :reset, each(Tear.all))
  for edit cut in cuts {
    expect boots_into(edit cut.chip, firmware(1))
    expect cut.chip.slot(:spare) == start.slot(:spare) and cut.chip.erases() == start.erases()
  }
}

// No sector holds part of both images, so one of them is still whole.
test "a bit that flips in a slot or the scratch during a cut swap leaves a complete firmware" {
  (old_image, new_image) = each_pair()
  var start = veteran(old_image)
  run(edit start, :download(new_image))
  is_revert = each(false, true)
  if is_revert { run(edit start, :reset) }
  sector = each(scratch_sector..layout.sector_count())
  var cuts = every_cut(start, :reset, :head)
  for edit cut in cuts {
    cut.chip.damage(sector, 77)

    // If the cut was in a revert's last mark, the update may be settled, and then there's no
    // falling back on the spare slot.
    if status_of(edit cut.chip) == :reverted
        and not cut.chip.slot(:running).starts_with(old_image) {
      expect cut.was_last
      expect run(edit cut.chip, :reset) fails NoFirmware {}
      continue
    }

    for _ in 0..3 {
      started = with Flash = edit cut.chip { boot(layout) }
      running = cut.chip.slot(:running)[..started.image.size]
      expect running == old_image or running == new_image
    }
  }
}

// With a single journal sector, this would forget the confirmation or some of the steps.
test "an erase of the journal that wipes only some of its marks does no harm" {
  start = veteran(firmware(1))
  for from in 0..184 {
    var chip = copy start
    chip.plug_in(Cut { after: 0, tear: :nothing })
    expect run(edit chip, :download(firmware(2))) fails Interrupted(_)
    sector = if chip.erases_of(0) > start.erases_of(0) { 0 } else { 1 }
    for at in from..sector_size { chip.damage(sector, at, ~chip.sector(sector)[at]) }

    chip.plug_in()
    expect boots_into(edit chip, firmware(1)) and chip.operations == start.operations + 1
  }
}
